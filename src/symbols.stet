// Reads symbol maps, which name the functions of a module's builds. A map is text:
//
//   # A comment.
//   module app 0x10000
//   0x0 main
//   0x1000 parse_header
//
// A build's line gives its module's name and size. Each line after it gives the offset where one of
// its functions starts, and that function's name.

import ./modules { Build, ModuleName }

// The name of the function that starts at each offset.
pub type Functions = Map<u32, Text>

pub data BuildMap { build: Build, functions: Functions }

pub table Problem | message: Str {
  bad_build       | "expected module NAME 0xSIZE"
  bad_function    | "expected 0xOFFSET NAME"
  no_build_yet    | "a function has to come after its module's line"
  past_the_end    | "the offset isn't below the module's size"
  repeated_offset | "the build already has this offset"
  repeated_name   | "the build already has this name"
}

pub type BadMap = line(Int, Problem) | no_builds

const blanks = ascii_set(" \t")

// Returns the builds in the order that they're written.
pub fn parse(file: [u8]) -> List<BuildMap> fails BadMap {
  var maps = List<BuildMap>(), names = Set<Text>(), number = 0
  for line in file.split('\n') {
    number += 1
    fields = (line.strip_suffix("\r") else line).split_in(blanks).filter(field => field.size > 0)
    if fields.is_empty() or line.starts_with("#") { continue }
    read_line(fields, edit maps, edit names) catch problem { fail :line(number, problem) }
  }

  if maps.is_empty() { fail :no_builds }
  maps
}

// `names` has the names in the last of `maps`.
fn read_line(fields: [[u8]], edit maps: List<BuildMap>, edit names: Set<Text>) fails Problem {
  if fields[0] == "module".bytes {
    build = parse_build(fields) else fail :bad_build
    maps.push(BuildMap { build, functions: Map() })
    names = Set()
    return
  }

  (offset, name) = parse_function(fields) else fail :bad_function
  if maps.is_empty() { fail :no_build_yet }
  edit map = maps[maps.size - 1]
  if offset >= map.build.size { fail :past_the_end }
  if map.functions.has(offset) { fail :repeated_offset }
  if names.has(name) { fail :repeated_name }
  names.add(name)
  map.functions[offset] = name
}

fn parse_build(fields: [[u8]]) -> Build? {
  [_, name, size] = fields else return none
  Build { module: try ModuleName.parse(name), size: try parse_number(size) }
}

fn parse_function(fields: [[u8]]) -> (u32, Text)? {
  [offset, name] = fields else return none
  (try parse_number(offset), try parse_name(name))
}

pub fn parse_number(text: [u8]) -> u32? {
  u32.of(try (try text.strip_prefix("0x")).parse_digits(16))
}

// Returns none unless the name is printable ASCII without spaces.
pub fn parse_name(name: [u8]) -> Text? {
  if name.is_empty() or not name.all(c => c is '!'..='~') { return none }
  Text(try name.utf8())
}
