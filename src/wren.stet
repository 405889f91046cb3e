// Writes a dump as the Wren would, in the format that dump.stet describes. The machine is invented,
// so this is where samples and tests get their dumps.

import crc
import ./dump { Fault, call_record_size, magic }
import ./modules { Module }

// `modules` can be in any order. `calls` has each running function's address, from the fault out.
pub data Process { crash_id: u64, fault: Fault, modules: List<Module>, calls: List<u32> }

const stack_end = 0xf000_0000

// How far into its function the fault happened, and each call was made.
const fault_offset = 0x1c
const return_offset = 0x28

pub fn write_dump(process: Process) -> List<u8> {
  calls = process.calls
  stack_address = u32(stack_end - calls.sum(function => locals_size(function) + call_record_size))

  var file = copy magic.bytes
  file.put_le32(u32(Int(process.fault)))
  file.put_le64(process.crash_id)
  file.put_le32(if calls.is_empty() { 0 } else { calls[0] + fault_offset })
  file.put_le32(if calls.is_empty() { 0 } else { stack_address + u32(locals_size(calls[0])) })
  file.put_le32(stack_address)
  file.put_le32(u32(process.modules.size))
  for module in process.modules.sorted_by(each => each.base) {
    file.extend(module.name.padded)
    file.put_le32(module.base)
    file.put_le32(module.size)
  }

  stack_start = file.size
  for depth, function in calls {
    file.grow_by(locals_size(function), 0xcc)
    record_end = Int(stack_address) + file.size - stack_start + call_record_size
    caller = calls.get(depth + 1)
    file.put_le32(caller.map(address => u32(record_end + locals_size(address))) else 0)
    file.put_le32(function)
    file.put_le32(caller.map(address => address + return_offset) else 0)
  }

  file.put_le32(crc.crc32(0, file))
  file
}

// Functions have different amounts of local variables, which lie below their call records.
fn locals_size(function: u32) -> Int { Int((function >> 6) & 15) * 4 }
