// What becomes of the catalog's file when it's damaged, when runs overlap and when the disk fails.

import server/scenarios {
  CommandResult, check_all_or_nothing, check_concurrent, read_file, run_command, write_file,
}
import ./tool { saved_groups, with_tool }

test "a file that isn't a sound catalog is never replaced" with scenarios {
  with_tool(() => {
    write_file("notes", "keep me")
    expect run_command("add monday --catalog notes")
      == CommandResult { exit_code: 2, stderr: "dumpsort: notes: not a catalog\n" }
    expect read_file("notes") == "keep me"

    write_file("cut", "dumpsort catalog\n")
    expect run_command("add monday --catalog cut")
      == CommandResult { exit_code: 2, stderr: "dumpsort: cut: the catalog is damaged\n" }
    expect run_command("show monday/1 --catalog cut")
      == CommandResult { exit_code: 2, stderr: "dumpsort: cut: the catalog is damaged\n" }
    expect read_file("cut") == "dumpsort catalog\n"
  })
}

table Concurrent | arguments: Str {
  monday         | "add monday"
  tuesday        | "add tuesday"
  with_helper    | "add tuesday --helper app+0x61"
  report         | "report"
}

test "two commands at once act as if one ran after the other" with scenarios {
  (first, second) = (each(Concurrent.all), each(Concurrent.all))
  with_tool(() => check_concurrent(first.arguments, second.arguments))
}

// This adds one dump, since one that the disk fails to read doesn't hold back the rest of a batch.
test "whatever fails, the catalog is the old one or the new one" with scenarios {
  with_tool(() => {
    expect run_command("add monday").exit_code == 0
    check_all_or_nothing("add tuesday/4")
  })
}

test "whatever fails in a batch, no member moves and no dump is dropped in silence" with scenarios {
  with_tool(() => {
    expect run_command("add monday").exit_code == 0
    var result = CommandResult {}
    simulate(() => { result = run_command("add tuesday") })

    groups = saved_groups()
    for (path, group) in [("monday/1", 1), ("monday/2", 0), ("monday/late/3", 0)] {
      expect groups.get(path) == group
    }

    for (path, group) in [("tuesday/4", 2), ("tuesday/5", 1), ("tuesday/6", 1)] {
      if groups.get(path) is some(found) {
        expect found == group
      } else {
        expect result.exit_code != 0
        if result.exit_code == 1 or groups.size > 3 {
          expect result.stderr.contains("skipped {path}:")
            or result.stderr.contains("skipped tuesday:")
        }
      }
    }

    expect run_command("add tuesday").exit_code == 0 and saved_groups().size == 6
  })
}
