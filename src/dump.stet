// Reads the crash dumps of the Wren, an invented 32-bit machine. Numbers are little-endian.
//
//   4 bytes   "WRN1"
//   4         the fault: 0 bad read, 1 bad write, 2 bad instruction, 3 divide by zero, 4 abort,
//             5 stack overflow
//   8         an id that is different for each crash
//   4         the program counter
//   4         the frame pointer
//   4         the address of the stack's first byte
//   4         the number of modules
//   24 each   the modules, in order of address: a name padded with zeros to 16 bytes, a base
//             address and a size. A name is made of letters, digits, "_", "." and "-".
//   the rest  the whole stack
//   4         the CRC-32 of everything before it
//
// The stack grows downward. Each call pushes a record of three words, and points the frame pointer
// at it: the address of the caller's record (0 in the outermost call), the address of the function
// that was called, and the address to return to.

must not panic

import crc
import ./modules { Module, ModuleName, ModuleTable, name_size }

pub const magic = "WRN1"
pub const call_record_size = 12
const header_size = 32
const module_size = name_size + 8
pub const checksum_size = 4

// The Wren has no more memory than this to dump.
pub const max_size = 1 << 32

// The order of the rows gives each fault its number in the header.
pub table Fault   | description: Str {
  bad_read        | "bad read"
  bad_write       | "bad write"
  bad_instruction | "bad instruction"
  divide_by_zero  | "divide by zero"
  abort           | "abort"
  stack_overflow  | "stack overflow"
}

pub table Unreadable | message: Str {
  not_a_dump         | "not a crash dump"
  truncated          | "the dump is cut short"
  too_large          | "the file is too large to be a dump"
  bad_checksum       | "the dump is damaged or cut short: its checksum is wrong"
  unknown_fault      | "the dump has an unknown kind of fault"
  bad_module_name    | "a module's name is invalid"
  bad_module_layout  | "the modules overlap or are out of order"
}

pub data Dump {
  fault: Fault,
  program_counter: u32,
  loaded: ModuleTable,
  calls: List<u32>,       // The address of each running function, starting from the fault.
  is_stack_broken: Bool,  // The outer calls are missing, because the stack was overwritten.
}

pub fn decode(file: [u8]) -> Dump fails Unreadable {
  // Only a release proves `must not panic`, but every `stet prove` proves these.
  claim never panics
  claim terminates

  if not file.starts_with(magic) { fail :not_a_dump }
  if file.size < header_size + checksum_size { fail :truncated }
  body = file[..file.size - checksum_size]
  if crc.crc32(0, body) != file.load_le32(body.size) { fail :bad_checksum }

  fault = Fault.all.get(body.load_le32(4)) else fail :unknown_fault
  stack_start = header_size + Int(body.load_le32(28)) * module_size
  if stack_start > body.size { fail :truncated }
  loaded = decode_modules(body[header_size..stack_start])
  (calls, is_stack_broken) =
    unwind(body[stack_start..], stack_address: body.load_le32(24), innermost: body.load_le32(20))

  Dump { fault, program_counter: body.load_le32(16), loaded, calls, is_stack_broken }
}

fn decode_modules(entries: [u8]) -> ModuleTable fails Unreadable {
  var modules = List<Module>()
  for i in 0..entries.size / module_size {
    entry = entries[i * module_size..(i + 1) * module_size]
    padded = entry[..name_size]
    name = ModuleName.parse(padded[..padded.find_or_end(0)]) else fail :bad_module_name
    if name.padded[..] != padded { fail :bad_module_name }
    modules.push(Module {
      name,
      base: entry.load_le32(name_size),
      size: entry.load_le32(name_size + 4),
    })
  }

  ModuleTable.of(modules) else fail :bad_module_layout
}

// Follows the chain of call records, and also returns whether it broke before the outermost call.
// A broken chain isn't an error, since overwriting the stack is a common way to crash.
fn unwind(stack: [u8], stack_address: u32, innermost: u32) -> (List<u32>, Bool) {
  claim terminates

  // However the records are linked, a small file can't fill the memory.
  claim result.0.size * call_record_size <= stack.size

  var calls = List<u32>(), record = innermost

  // Each record has to lie above the one before it, which rules out a cycle.
  var lowest = 0
  while record != 0 {
    decreases stack.size - lowest

    at = Int(record) - Int(stack_address)
    if at < lowest or at > stack.size - call_record_size {
      // Whatever overwrote the last record's link may have run on into its function's address.
      // Those bytes don't move with the modules, so they'd be a different frame in each run.
      calls.pop()
      return (calls, true)
    }

    calls.push(stack.load_le32(at + 4))
    record = stack.load_le32(at)
    lowest = at + call_record_size
  }

  (calls, false)
}
