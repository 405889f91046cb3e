// The path that a dump is listed under: how it follows the file, and when it's quoted.

import system
import server/scenarios { CommandResult, check_concurrent, run_command, write_file }
import ./dumps { dump_of }
import ./tool { after_monday, move_file, remove_files, with_empty_disk, with_tool }

test "a dump that's moved and added again is listed where it is now" with scenarios {
  with_tool(() => {
    expect run_command("add monday").exit_code == 0
    for name in ["1", "2", "late/3"] { move_file("monday/{name}", "archive/{name}") }
    expect run_command("add archive/late archive")
      == CommandResult { stdout: after_monday.replace("monday", "archive") }
    expect run_command("members G1").stdout == "archive/2\narchive/late/3\n"
  })
}

test "a dump whose name another crash has taken is marked until it's found again" with scenarios {
  with_tool(() => {
    expect run_command("add monday").exit_code == 0
    for name in ["1", "2"] { move_file("monday/{name}", "archive/{name}") }
    move_file("tuesday/4", "monday/1")
    write_file("monday/2", dump_of("zm", id: 1))
    expect run_command("add monday").stdout.lines().filter(line => line.contains("typical:")) == [
      "   typical: monday/late/3 (bad read)",
      "   typical: monday/1 (abort)",
      "   typical: monday/1 [replaced] (bad read)",
    ]
    expect run_command("members G1").stdout == "monday/2 [replaced]\nmonday/late/3\n"

    expect run_command("add archive").exit_code == 0
    expect run_command("members G1").stdout == "archive/2\nmonday/late/3\n"
  })
}

test "a file that's deleted or damaged, or is found under another spelling, marks nothing"
    with scenarios {
  with_tool(() => {
    expect run_command("add monday").exit_code == 0
    remove_files("monday/late/3")
    write_file("monday/2", "not a dump")
    expect run_command("add monday").stdout == after_monday

    move_file("tuesday/4", "monday/2")
    expect run_command("add ./monday/2").exit_code == 0
    expect run_command("members G1").stdout == "monday/2\nmonday/late/3\n"
  })
}

test "a move and a replacement at once act as if one was added after the other" with scenarios {
  (first, second) = each(("add archive", "add monday/1"), ("add monday/1", "add archive"))
  with_tool(() => {
    expect run_command("add monday").exit_code == 0
    move_file("monday/1", "archive/1")
    move_file("tuesday/4", "monday/1")
    check_concurrent(first, second)
  })
}

const quoted_paths = `$'d/a\x09\x0a'` + "\n" + `$'d/a\xfe'` + "\n" + `$'d/a\xff'` + "\n"

test "paths that can't be printed as they are stay apart, in quotes that bash reads"
    with scenarios {
  with_tool(() => {
    for id, name in ["\t\n", system.decode_file_name([0xfe]), system.decode_file_name([0xff])] {
      write_file("d/a{name}", dump_of("xam", id: u64(id)))
    }

    expect run_command("add d").stdout.lines().has(`   typical: $'d/a\x09\x0a' (bad read)`)
    expect run_command("members G1") == CommandResult { stdout: quoted_paths }
  })
}

// The release before paths were quoted wrote this, from files with the same names.
const earlier_paths: [u8] = embed "../golden/odd_paths.catalog"

test "an earlier release's paths are quoted too" with scenarios {
  with_empty_disk(() => {
    write_file("dumpsort.catalog", earlier_paths)
    expect run_command("members G1") == CommandResult { stdout: quoted_paths }
  })
}
