// Turns addresses, which change from run to run, into offsets within modules, which don't.

must not panic

import bytes { Bytes }

pub const name_size = 16

// A name as the machine stores it, padded with zeros. Its fixed size makes a Frame a plain value
// that can be copied, compared and hashed with no allocation.
pub data ModuleName { padded: [u8; name_size] }

const name_characters =
  ascii_set_where(c => c is 'a'..='z' | 'A'..='Z' | '0'..='9' | '_' | '.' | '-')

// Returns none unless the name is 1 to 16 letters, digits, underscores, dots and dashes.
pub fn ModuleName.parse(name: [u8]) -> ModuleName? {
  if name.is_empty() or name.size > name_size { return none }
  if not name.all(c => name_characters.has(c)) { return none }
  var padded = [u8(0); name_size]
  padded[..name.size].copy_from(name)
  ModuleName { padded }
}

pub ModuleName is Ordered, Bytes

pub ModuleName is Shown {
  fn text(self) -> Text { @padded[..@padded.find_or_end(0)].utf8_lossy() }
}

// Written as `app+0x1000`.
pub fn ModuleName.offset_text(self, offset: u32) -> Text { "{self}+0x{Int(offset).hex(1)}" }

// Written as `app:parse_header`.
pub fn ModuleName.function_text(self, name: Str) -> Text { "{self}:{name}" }

// A function, wherever its module was loaded. `number` is its offset, or if it's named, the number
// that the catalog's Symbols have for its name. Holding the name itself would slow down every run.
pub data Frame { module: ModuleName, is_named: Bool = false, number: u32 }

pub Frame is Ordered

// Before there were maps, `number` was always an offset, and was called that. A field is saved by
// its name, so those catalogs wouldn't open under another.
pub Frame is Bytes { number as "offset" }

// One release of a module, as far as a dump can tell them apart.
pub data Build { module: ModuleName, size: u32 }

pub Build is Ordered, Bytes

pub Build is Shown {
  fn text(self) -> Text { "{@module} 0x{Int(@size).hex(1)}" }
}

// A place in one build's code, wherever it was loaded.
pub data Location { build: Build, offset: u32 }

pub Location is Shown {
  fn text(self) -> Text { @build.module.offset_text(@offset) }
}

pub data Module { name: ModuleName, base: u32, size: u32 }

pub fn Module.end(self) -> Int { Int(@base) + Int(@size) }

// The modules of one process, in order of address.
pub type ModuleTable { pub readonly modules: List<Module> }
  claim are_apart(@modules)

spec fn are_apart(modules: [Module]) -> Bool {
  every i in 0..modules.size {
    every j in i + 1..modules.size { modules[i].end() <= modules[j].base }
  }
}

// Returns none if the modules overlap or are out of order.
pub fn ModuleTable.of(take modules: List<Module>) -> ModuleTable? {
  claim (result is not none) == are_apart(old modules)
  claim if result is some(loaded) { loaded.modules == old modules }

  for i, module in modules {
    if i > 0 and modules[i - 1].end() > module.base { return none }
  }

  ModuleTable { modules }
}

// Returns none for an address that is in no module.
pub fn ModuleTable.locate(self, address: u32) -> Location? {
  // The answer is the module's build and the distance from its start, so the base plays no part.
  claim every module in @modules {
    if module.base <= address < module.end() {
      result is some(found)
        and found.build.module == module.name
        and found.build.size == module.size
        and found.offset == address - module.base
    }
  }

  claim if result is not none {
    any module in @modules { module.base <= address < module.end() }
  }

  module = try @modules.get(@modules.partition_point(each => each.end() <= address))
  if address < module.base { return none }
  Location {
    build: Build { module: module.name, size: module.size },
    offset: address - module.base,
  }
}

spec fn is_inside(address: Int, module: Module) -> Bool {
  module.base <= address < module.base + module.size
}

// `after` has each module of `before`, with the same name and size, at its place in `bases`.
pub spec fn is_moved(before: ModuleTable, after: ModuleTable, bases: [u32]) -> Bool {
  bases.size == before.modules.size
    and every i, module in before.modules { after.modules.has(Module { ..module, base: bases[i] }) }
}

// The address has moved as far as its module did. One that was in no module is still in none.
pub spec fn moves_along(
  from: u32,
  before: ModuleTable,
  to: u32,
  after: ModuleTable,
  bases: [u32],
) -> Bool {
  if before.modules.find_where(module => is_inside(from, module)) is some(i) {
    i < bases.size and to - from == bases[i] - before.modules[i].base
  } else {
    not after.modules.any(module => is_inside(to, module))
  }
}

pub proof fn moving_keeps_location(
  from: u32,
  before: ModuleTable,
  to: u32,
  after: ModuleTable,
  bases: [u32],
) {
  require is_moved(before, after, bases), moves_along(from, before, to, after, bases)
  claim before.locate(from) == after.locate(to)
}
