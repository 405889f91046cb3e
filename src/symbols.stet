// Reads and keeps symbol maps, which name the functions of a module's builds. A map is text:
//
//   # A comment.
//   module app 0x10000
//   0x0 main
//   0x1000 parse_header
//
// A build's line gives its module's name and size. Each line after it gives the offset where one of
// its functions starts, and that function's name. Every line ends in a newline.

import ./modules { Build, Frame, Location, ModuleName }

// The name of the function that starts at each offset.
pub type Functions = Map<u32, Text>

pub data BuildMap { build: Build, functions: Functions }

// The functions that each of these builds is to have.
pub type MapChanges = Map<Build, read Functions>

// The maps that a catalog has been given. Names are numbered from 0 as they're first seen, so a
// name has the same number in every build.
pub data Symbols {
  numbers: Map<Text, u32> = Map(),
  maps: Map<Build, Map<u32, u32>> = Map(),  // The number of the name at each offset.
}

// Every name has the number that it had, and every build that had a map still has one.
pub spec fn extends(before: Symbols, after: Symbols) -> Bool {
  (every name, number in before.numbers { after.numbers.get(name) == number })
    and every build, _ in before.maps { after.maps.has(build) }
}

// The build has the map that it had, or still has none.
pub spec fn keeps_map(before: Symbols, after: Symbols, build: Build) -> Bool {
  identical(after.maps.get(build), before.maps.get(build))
}

// The build's map has a function with this name.
pub spec fn lists(known: Symbols, build: Build, name: Text) -> Bool {
  known.numbers.get(name) is some(wanted)
    and known.maps.get(build) is some(map)
    and any _, number in map { number == wanted }
}

// Gives each build its map, in place of any that it has.
pub fn Symbols.put_all(edit self, changes: MapChanges) {
  claim extends(old self, self)
  claim every build: Build { changes.has(build) or keeps_map(old self, self, build) }
  claim every build, functions in changes {
    @maps.has(build) and every _, name in functions { lists(self, build, name) }
  }

  for build, functions in changes { @put(build, functions) }
}

// A name that's then in no map keeps its number, so that no other name's number changes.
pub fn Symbols.put(edit self, build: Build, functions: Functions) {
  claim extends(old self, self)
  claim @maps.has(build)
  claim every _, name in functions { lists(self, build, name) }
  claim every other: Build { other == build or keeps_map(old self, self, other) }

  var numbered = Map<u32, u32>()
  for offset, name in functions {
    invariant every done, its_name in functions {
      _rest.has(done) or (numbered.has(done) and numbered.get(done) == @numbers.get(its_name))
    }

    numbered[offset] = @numbers.get_or_insert(name, u32(@numbers.size))
  }

  @maps[build] = numbered
}

// Returns true if the build has a map with exactly these functions.
pub fn Symbols.has_map(self, map: BuildMap) -> Bool {
  kept = @maps.get(map.build) else return false
  kept.size == map.functions.size and map.functions.all((offset, name) => {
    kept.has(offset) and kept.get(offset) == @numbers.get(name)
  })
}

// Returns true if any build of the module has a map.
pub fn Symbols.has_module(self, module: ModuleName) -> Bool {
  claim result == any build, _ in @maps { build.module == module }

  @maps.any((build, _) => build.module == module)
}

pub fn Symbols.has_function(self, module: ModuleName, name: Str) -> Bool {
  wanted = @numbers.get(name) else return false
  @maps.any((build, map) => build.module == module and map.any((_, number) => number == wanted))
}

// Returns true if the function is in a map that these changes leave alone. A claim checks its use
// against `has_function`, so the two share no code.
pub fn Symbols.has_function_outside(
  self,
  changes: MapChanges,
  module: ModuleName,
  name: Str,
) -> Bool {
  wanted = @numbers.get(name) else return false
  @maps.any((build, map) => {
    build.module == module and not changes.has(build) and map.any((_, number) => number == wanted)
  })
}

pub fn Symbols.frame_at(self, location: Location) -> Frame {
  module = location.build.module
  if @maps.get(location.build) is some(map) and map.get(location.offset) is some(number) {
    return Frame { module, is_named: true, number }
  }

  Frame { module, number: location.offset }
}

// Returns true if the frame is a function with this name.
pub fn Symbols.has_name(self, frame: Frame, name: Str) -> Bool {
  frame.is_named and @numbers.get(name) == frame.number
}

pub fn Symbols.describe(self, frame: Frame) -> Text {
  if frame.is_named {
    frame.module.function_text(@numbers.key_at(frame.number))
  } else {
    frame.module.offset_text(frame.number)
  }
}

// Orders stacks by their frames. A module's offsets come before its names, which go in byte order
// and not by their numbers.
pub fn Symbols.is_before(self, a: [Frame], b: [Frame]) -> Bool {
  for depth, frame in a {
    other = b.get(depth) else return false
    if frame == other { continue }
    if frame.module == other.module and frame.is_named and other.is_named {
      return @numbers.key_at(frame.number) < @numbers.key_at(other.number)
    }

    return frame < other
  }

  a.size < b.size
}

pub table Problem | message: Str {
  bad_build       | "expected module NAME 0xSIZE"
  bad_function    | "expected 0xOFFSET NAME"
  no_build_yet    | "a function has to come after its module's line"
  past_the_end    | "the offset isn't below the module's size"
  repeated_offset | "the build already has this offset"
  repeated_name   | "the build already has this name"
  cut_short       | "the file may be cut short: it must end in a newline"
}

pub type BadMap = line(Int, Problem) | no_builds

const blanks = ascii_set(" \t")

// Returns the builds in the order that they're written.
pub fn parse(file: [u8]) -> List<BuildMap> fails BadMap {
  // What's left of a line that was cut short can look like a whole one.
  claim if succeeds { file.last() == '\n' }

  whole_size = file.find_last('\n').map(at => at + 1) else 0
  var maps = List<BuildMap>(), names = Set<Text>(), number = 0
  for line in file[..whole_size].split('\n') {
    number += 1
    fields = (line.strip_suffix("\r") else line).split_in(blanks).filter(field => field.size > 0)
    if fields.is_empty() or line.starts_with("#") { continue }
    read_line(fields, edit maps, edit names) catch problem { fail :line(number, problem) }
  }

  // The split ended with an empty part, so `number` is that of the line after the last newline.
  if whole_size < file.size { fail :line(number, :cut_short) }
  if maps.is_empty() { fail :no_builds }
  maps
}

// `names` has the names in the last of `maps`.
fn read_line(fields: [[u8]], edit maps: List<BuildMap>, edit names: Set<Text>) fails Problem {
  if fields[0] == "module".bytes {
    build = parse_build(fields) else fail :bad_build
    maps.push(BuildMap { build, functions: Map() })
    names = Set()
    return
  }

  (offset, name) = parse_function(fields) else fail :bad_function
  if maps.is_empty() { fail :no_build_yet }
  edit map = maps[maps.size - 1]
  if offset >= map.build.size { fail :past_the_end }
  if map.functions.has(offset) { fail :repeated_offset }
  if names.has(name) { fail :repeated_name }
  names.add(name)
  map.functions[offset] = name
}

fn parse_build(fields: [[u8]]) -> Build? {
  [_, name, size] = fields else return none
  Build { module: try ModuleName.parse(name), size: try parse_number(size) }
}

fn parse_function(fields: [[u8]]) -> (u32, Text)? {
  [offset, name] = fields else return none
  (try parse_number(offset), try parse_name(name))
}

pub fn parse_number(text: [u8]) -> u32? {
  u32.of(try (try text.strip_prefix("0x")).parse_digits(16))
}

// Returns none unless the name is printable ASCII without spaces.
pub fn parse_name(name: [u8]) -> Text? {
  if name.is_empty() or not name.all(c => c is '!'..='~') { return none }
  Text(try name.utf8())
}
