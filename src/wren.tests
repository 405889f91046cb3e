import ./dump
import ./fixtures { module_name }

type Function = u32 where it < 0xf000_0000

test "a written dump decodes to the same crash" (
  crash_id: u64,
  fault: Fault,
  functions: List<Function>,
) {
  low = Module { name: module_name("low"), base: 0x1000, size: 0x1000 }
  high = Module { name: module_name("sixteen-chars.so"), base: 0x2000, size: 0xf000_0000 }
  calls = functions.map(function => u32(function))

  crash = dump.decode(write_dump(Process { crash_id, fault, modules: [high, low], calls }))
  expect crash.fault == fault and crash.calls == calls and not crash.is_stack_broken
  expect crash.loaded.modules == [low, high]
}
