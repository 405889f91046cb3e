// The scenes in this folder run the real main on a simulated machine, with a file for each topic.
// These are the helpers that they share, and dumps.tests makes their dumps.

import sim
import server/scenarios { CommandResult, read_file_bytes, run_command, write_file }
import ../catalog { Catalog }
import ../catalog_file
import ../main
import ./dumps { Bases, dump_of }

pub fn with_empty_disk(scene: fn()) { scenarios.run(main.main, autostart: false, scene) }

// Starts with the dumps of two days on the disk, and no catalog.
pub fn with_tool(scene: fn()) {
  with_empty_disk(() => {
    write_file("monday/1", dump_of("xam"))
    write_file("monday/2", dump_of("ybm"))
    write_file("monday/late/3", dump_of("!ybbbm", bases: Bases { app: 9, library: 4 }))
    write_file("tuesday/4", dump_of("zm", fault: :abort))
    write_file("tuesday/5", dump_of("xaam"))
    write_file("tuesday/6", dump_of("xacm"))
    scene()
  })
}

// The rankings once `with_tool`'s dumps have been added, a day at a time.
pub const after_monday = """
  3 dumps in 2 groups, 2 new

  1. G1  2 dumps (66.7%)  NEW
     typical: monday/2 (bad read)
     stack:   app+0x79 < app+0x62 < app+0x6d

  2. G2  1 dump (33.3%)  NEW
     typical: monday/1 (bad read)
     stack:   app+0x78 < app+0x61 < app+0x6d

  """

pub const after_tuesday = """
  6 dumps in 3 groups, 1 new

  1. G2  3 dumps (50.0%)
     typical: monday/1 (bad read)
     stack:   app+0x78 < app+0x61 < app+0x6d

  2. G1  2 dumps (33.3%)
     typical: monday/2 (bad read)
     stack:   app+0x79 < app+0x62 < app+0x6d

  3. G3  1 dump (16.7%)  NEW
     typical: tuesday/4 (abort)
     stack:   app+0x7a < app+0x6d

  """

// The dumps of `with_tool` are of the build app 0x1000.
pub fn with_maps(scene: fn()) {
  with_tool(() => {
    write_file("app.map", "module app 0x1000\n0x79 zoom\n0x78 draw\n0x61 walk\n0x6d main\n")
    write_file("again.map", "module app 0x1000\n0x6d main\n0x61 walk\n0x78 draw\n0x79 zoom\n")
    write_file(
      "other.map",
      "module new 0x1\nmodule app 0x1000\n0x78 zoom\n0x79 draw\n0x61 walk\n0x6d main\n",
    )
    write_file("next.map", "module app 0x2000\n0x0 main\nmodule app 0x900\n")
    scene()
  })
}

pub fn heading(result: CommandResult) -> Text { result.stdout.cut('\n').0 }

pub fn signature_line(path: Str) -> Text {
  run_command("show {path}").stdout.lines().first_where(line => line.starts_with("signature:"))
    else panic("the dump can be shown")
}

// A refusal prints only its message, and saves nothing.
pub fn expect_refused(arguments: Str, message: Str) {
  before = read_file_bytes("dumpsort.catalog")
  expect run_command(arguments) == CommandResult { exit_code: 2, stderr: "dumpsort: {message}\n" }
  expect read_file_bytes("dumpsort.catalog") == before
}

pub fn warning(helper: Str) -> Text {
  "dumpsort: warning: the helper {helper} matches no call in these dumps, and changing it takes a "
    + "new catalog\n"
}

pub fn forgotten(lines: [Str]) -> Text {
  lines.map(line => "{line} calls it\ndumpsort: ").join("")
    + "nothing was added: give the maps to `dumpsort symbols`, or use --unnamed"
}

pub fn saved_catalog() -> Catalog {
  catalog_file.decode(read_file_bytes("dumpsort.catalog") else panic("the catalog is gone"))
}

pub fn saved_groups() -> Map<Text, Size> {
  sorted = saved_catalog()
  Map.of(
    sorted.members.values(),
    member => (member.path, sorted.signatures.value_at(member.signature_position)),
  )
}

// More file operations than any command here makes.
const max_operations = 90

// Runs the command once for each of its file operations, and does `meanwhile` just before that one.
// That's given the command's process.
pub fn run_interrupted(arguments: Str, meanwhile: concurrent fn(Int)) -> CommandResult {
  operation = each(1..=max_operations)
  (result, interruption) = sim.pause_at_file_operation(
    operation,
    5s,  // A file operation that takes 30 s fails as busy.
    () => run_command(arguments),
    process => meanwhile(process),
  )
  if operation == max_operations { expect interruption is none }
  result
}

pub fn is_at_or_below(path: Str, place: Str) -> Bool {
  path == place or path.starts_with("{place}/")
}

pub fn remove_files(place: Str) {
  scenarios.main_host().edit_disk(disk => {
    disk.files.retain((path, _) => not is_at_or_below(path, place))
    disk.folders.retain((path, _) => not is_at_or_below(path, place))
  })
}

pub fn move_file(from: Str, to: Str) {
  write_file(to, read_file_bytes(from) else panic("it was written"))
  remove_files(from)
}
