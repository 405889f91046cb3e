// Makes the files of dumps for the scenes.

import crc
import ../dump { Fault }
import ../fixtures { module_name }
import ../modules { Module }
import ../wren { Process }

// A call is an offset in app. With this added, it's one in the first library, and with twice this,
// in the second.
pub const in_library: u32 = 0x100_0000

// The first of the modules is app, and the rest are its libraries.
pub fn dump_in(modules: [Module], calls: [u32], id: u64, fault: Fault) -> List<u8> {
  addresses = calls.map(call => modules[call / in_library].base + call % in_library)
  wren.write_dump(Process { crash_id: id, fault, modules, calls: addresses })
}

pub fn module_at(name: Str, base: u32, size: u32) -> Module {
  Module { name: module_name(name), base, size }
}

pub type Page = u16 where it >= 1
pub data Bases { app: Page = 1, library: Page = 1 }

// Spells a stack from the fault out. A lower-case letter is a function in app, and "!" is one in
// libabort. Both builds have the size 0x1000.
pub fn dump_of(
  stack: [u8],
  id: u64 = 0,
  bases: Bases = Bases {},
  fault: Fault = :bad_read,
) -> List<u8> {
  app = module_at("app", u32(bases.app) * 0x2000, 0x1000)
  library = module_at("libabort", u32(bases.library) * 0x2000 + 0x1000, 0x1000)
  calls = stack.map(letter => if letter == '!' { in_library + letter } else { u32(letter) })
  dump_in([app, library], calls, id, fault)
}

// A crash in the build of app that has this size. Each id has load addresses of its own.
pub fn release_dump(
  id: u64,
  fault: Fault,
  calls: [u32],
  size: u32 = 0x1_0000,
  library: Str = "libc",
) -> List<u8> {
  app = module_at("app", 2 * in_library * u32(id), size)
  dump_in([app, module_at(library, app.base + in_library, 0x1_0000)], calls, id, fault)
}

// Writes over the stack from the record of the call at this depth, as an overrun of its locals
// does.
pub fn overrun(take file: List<u8>, depth: Int, words: [u32]) -> List<u8> {
  file.truncate(file.size - dump.checksum_size)
  address_to_position = 32 + 24 * Int(file.load_le32(28)) - Int(file.load_le32(24))
  var record = Int(file.load_le32(20)) + address_to_position
  for _ in 0..depth { record = Int(file.load_le32(record)) + address_to_position }

  for i, word in words.first_items((file.size - record) / 4) {
    file.store_le32(record + 4 * i, word)
  }

  file.put_le32(crc.crc32(0, file))
  file
}
