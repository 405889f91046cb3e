// Which files an add reads, and what it says of those that it can't.

import sim
import server/scenarios { CommandResult, check_concurrent, run_command, write_file }
import ./dumps { dump_of }
import ./tool {
  after_monday, heading, is_at_or_below, remove_files, run_interrupted, saved_groups, with_tool,
}

test "a folder's dumps are added in order of their paths" with scenarios {
  with_tool(() => {
    paths = ["d/a-/1", "d/a.2", "d/a/3", "d/a/b/4", "d/a0", "d/b/6"]
    for id, path in paths { write_file(path, dump_of("xam", id: u64(id))) }
    expect run_command("add d").exit_code == 0
    expect run_command("members G1").stdout.lines() == paths
  })
}

test "files that can't be read are named, and the rest are sorted" with scenarios {
  with_tool(() => {
    write_file("monday/notes", "not a dump")
    write_file("monday/short", dump_of("xam")[..90])
    expect run_command("add gone monday") == CommandResult {
      exit_code: 1,
      stdout: after_monday,
      stderr: """
        dumpsort: skipped gone: no such file or folder
        dumpsort: skipped monday/notes: not a crash dump
        dumpsort: skipped monday/short: the dump is damaged or cut short: its checksum is wrong

        """,
    }
  })
}

test "an entry that can't be looked up is named, and dumps are found at any depth beside it"
    with scenarios {
  with_tool(() => {
    write_file("monday/a/b/c/d/7", dump_of("qm"))
    scenarios.main_host().edit_disk(disk => { disk.denied = ["monday/late"] })
    result = run_command("add monday")
    expect result.exit_code == 1 and heading(result) == "3 dumps in 3 groups, 3 new"
    expect result.stderr == "dumpsort: skipped monday/late: access is denied\n"
  })
}

test "an upload that's removed during an add doesn't keep its folder from being sorted"
    with scenarios {
  with_tool(() => {
    write_file("monday/upload.tmp", "")
    expect run_interrupted("add monday", _ => remove_files("monday/upload.tmp")).stdout
      == after_monday
  })
}

type Change = removed | made_a_file | made_a_folder

test "whatever happens to an entry during an add, the rest are sorted and only it is blamed"
    with scenarios {
  entry = each("monday/1", "monday/late", "monday/late/3", "monday/late/deep")
  change = each(Change.all)
  with_tool(() => {
    write_file("monday/late/deep/7", dump_of("qm"))
    write_file("monday/late/last", dump_of("rm"))
    result = run_interrupted("add monday", _ => {
      remove_files(entry)
      match change {
        :removed => {}
        :made_a_file => write_file(entry, "")
        :made_a_folder => write_file("{entry}/part", "")
      }
    })

    groups = saved_groups()
    for name in ["1", "2", "late/3", "late/deep/7", "late/last"] {
      expect groups.has("monday/{name}") or is_at_or_below("monday/{name}", entry)
    }

    for line in result.stderr.lines() {
      expect is_at_or_below(line.trim_prefix("dumpsort: skipped ").cut(':').0, entry)
    }

    expect result.exit_code == if result.stderr.is_empty() { 0 } else { 1 }
  })
}

test "whatever fails below a folder, no dump is dropped in silence" with scenarios {
  with_tool(() => {
    expect run_command("add tuesday").exit_code == 0
    var result = CommandResult {}
    simulate(() => { result = run_command("add monday") })

    if not saved_groups().has("monday/late/3") {
      expect result.exit_code != 0
      if result.exit_code == 1 {
        places = ["monday", "monday/late", "monday/late/3"]
        expect places.any(place => result.stderr.contains("skipped {place}:"))
      }
    }
  })
}

test "a dump that's skipped is named, even if the save lands and then reports an error"
    with scenarios {
  with_tool(() => {
    expect run_command("add monday").exit_code == 0
    var result = CommandResult {}
    faults = "error(Disk.read_at, 1, failed(other)), error(Disk.close, 1, failed(other))"
    simulate(replay: faults, () => { result = run_command("add tuesday") })

    expect saved_groups().size == 5 and not saved_groups().has("tuesday/4")
    expect result.exit_code == 2 and result.stderr.contains("skipped tuesday/4:")
  })
}

test "the catalog may be in the folder of dumps" with scenarios {
  with_tool(() => {
    for _ in 0..2 {
      expect run_command("add monday --catalog monday/all")
        == CommandResult { stdout: after_monday }
    }
  })
}

test "a catalog in the folder of dumps isn't reported when another run saves it" with scenarios {
  with_tool(() => {
    check_concurrent("add monday --catalog monday/all", "add tuesday --catalog monday/all")
  })
}

test "wherever a run is paused or killed, another reports the stray files and none of its own"
    with scenarios {
  (catalog_exists, is_killed) = (each(false, true), each(false, true))
  command = "add monday --catalog monday/all"
  with_tool(() => {
    if catalog_exists {
      expect run_command("add tuesday --catalog monday/all").exit_code == 0
    }

    strays = ["monday/.all.old", "monday/all.old", "monday/late/all"]
    for path in strays { write_file(path, "dumpsort catalog\n") }
    expected = strays.map(path => "dumpsort: skipped {path}: not a crash dump\n").join("")

    first = run_interrupted(command, process => {
      if is_killed { sim.kill(process) }
      expect run_command(command).stderr == expected
    })

    if not is_killed { expect first.stderr == expected }
  })
}
