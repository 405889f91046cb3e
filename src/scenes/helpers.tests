// Which helpers a catalog takes, and the warning of those that match no call.

import server/scenarios {
  CommandResult, check_concurrent, read_file, read_file_bytes, run_command, write_file,
}
import ../fixtures { frames }
import ./dumps { dump_of, in_library, release_dump }
import ./tool {
  after_monday, after_tuesday, expect_refused, forgotten, heading, remove_files, run_interrupted,
  saved_catalog, signature_line, warning, with_maps, with_tool,
}

test "a catalog remembers its helpers, and refuses others" with scenarios {
  with_tool(() => {
    write_file("logged", dump_of("lxam"))
    expect run_command("add monday --helper app+0x6c --helper mylog").stdout == after_monday
    expect heading(run_command("add logged")) == "4 dumps in 2 groups, 0 new"
    expect run_command("add logged --helper mylog --helper app+0x6c").exit_code == 0
    expect run_command("add tuesday --helper mylog") == CommandResult {
      exit_code: 2,
      stderr: "dumpsort: a catalog keeps the helpers that it was started with: app+0x6c, mylog\n",
    }
  })
}

test "each of a catalog's helpers is skipped, by add and by show, and none can be added"
    with scenarios {
  with_tool(() => {
    write_file("logged", dump_of("klxam"))
    expect run_command("add monday --helper app+0x6b --helper app+0x6c").stdout == after_monday
    expect heading(run_command("add logged")) == "4 dumps in 2 groups, 0 new"
    expect run_command("show logged").stdout.contains("signature: app+0x78 < app+0x61 < app+0x6d\n")
    expect run_command("add tuesday --helper app+0x6b --helper app+0x6c --helper mylog")
      == CommandResult {
        exit_code: 2,
        stderr: "dumpsort: a catalog keeps the helpers that it was started with: app+0x6b, app+0x6c\n",
      }
  })
}

test "a first add of a mistyped folder doesn't fix the helpers" with scenarios {
  with_tool(() => {
    expect run_command("add mondya").exit_code == 1
    expect run_command("add monday --helper app+0x61").exit_code == 0
    expect signature_line("monday/1") == "signature: app+0x78 < app+0x6d"
  })
}

// `kept` is what the helpers leave of the stack "klm".
table Naming | options: Str                          | kept: Str {
  nothing    | ""                                    | "klm"
  k          | "--helper app+0x6b"                   | "lm"
  k_and_l    | "--helper app+0x6b --helper app+0x6c" | "m"
}

data Attempt { naming: Naming, is_mistyped: Bool }
type Attempts = List<Attempt> where it.size <= 5

test "helpers can be changed until a dump has been sorted, and never after" (attempts: Attempts)
    with scenarios {
  with_tool(() => {
    var helpers = Naming.nothing, dumps = 0
    for id, attempt in attempts {
      write_file("{id}", dump_of("klm", id: u64(id)))
      place = if attempt.is_mistyped { "typo" } else { "{id}" }
      exit_code = run_command("add {place} {attempt.naming.options}").exit_code

      if attempt.naming is not :nothing and dumps == 0 { helpers = attempt.naming }
      if attempt.naming is not :nothing and attempt.naming != helpers {
        expect exit_code == 2
      } else if attempt.is_mistyped {
        expect exit_code == 1
      } else {
        expect exit_code == 0
        dumps += 1
      }

      sorted = saved_catalog()
      expect sorted.members.size == dumps
      expect sorted.signatures.all((stack, _) => stack == frames(helpers.kept))
      expect sorted.helpers.map(helper => "--helper {helper}").join(" ") == helpers.options
    }
  })
}

table Overlapping | arguments: Str {
  keeps_helpers   | "add monday"
  other_helper    | "add tuesday --helper app+0x61"
  mistyped        | "add mondya --helper app+0x62"
}

test "two adds to a catalog with helpers but no dumps act as if one ran after the other"
    with scenarios {
  set_time_limit(120s)
  (first, second) = (each(Overlapping.all), each(Overlapping.all))
  with_tool(() => {
    expect run_command("add mondya --helper app+0x6d").exit_code == 1
    check_concurrent(first.arguments, second.arguments)
  })
}

test "a named helper needs a map, and one that's given by offset can't have one" with scenarios {
  with_maps(() => {
    expect_refused("add monday --helper app:walk", "none of the catalog's maps has app:walk")
    expect run_command("add typo --helper app+0x61").exit_code == 1
    expect_refused(
      "symbols app.map",
      "can't take a map for app 0x1000: its module has a helper that's given by offset",
    )

    expect run_command("add typo --helper mylog").exit_code == 1
    expect run_command("symbols app.map").exit_code == 0
    expect_refused("add monday --helper app+0x61", "app+0x61 is an offset in a module with a map")
    expect_refused("add monday --helper libc:walk", "none of the catalog's maps has libc:walk")
    expect run_command("add monday --helper app:walk").exit_code == 0
    expect signature_line("monday/1") == "signature: app:draw < app:main"
  })
}

test "a mistyped helper is warned of as it's fixed for good, and not again" with scenarios {
  with_tool(() => {
    expect run_command("add monday --helper mylgo")
      == CommandResult { stdout: after_monday, stderr: warning("mylgo") }
    expect run_command("add tuesday --helper mylgo") == CommandResult { stdout: after_tuesday }
  })
}

test "the place of the fault isn't a call, so a helper that's given by it is warned of"
    with scenarios {
  with_tool(() => {
    write_file(
      "one.dmp",
      release_dump(1, :bad_read, [in_library + 0x40, 0x200, 0], library: "mylog"),
    )
    expect run_command("show one.dmp").stdout.starts_with("fault:     bad read at mylog+0x5c\n")
    ranking = """
      1 dump in 1 group, 1 new

      1. G1  1 dump (100.0%)  NEW
         typical: one.dmp (bad read)
         stack:   mylog+0x40 < app+0x200 < app+0x0

      """

    expect run_command("add one.dmp --helper mylog+0x5c")
      == CommandResult { stdout: ranking, stderr: warning("mylog+0x5c") }
  })
}

// These letters fill a signature, so any call beyond them is too far out to be in it.
const filler = "ghijklmnopqrstuvwxyz"

// `calls` has the letters that the helper matches.
table Candidate | helper: Str     | calls: Str {
  whole_module  | "app"           | "abghijklmnopqrstuvwxyz"
  offset_a      | "app+0x61"      | "a"
  offset_b      | "app+0x62"      | "b"
  called_name   | "libabort:die"  | "!"
  other_name    | "libabort:quit" | ""
  mistyped      | "mylgo"         | ""
  built_in      | "libpanic"      | ""
}

table Calls | letters: Str {
  a         | "a"
  b         | "b"
  abort     | "!"
  many      | filler
}

type Stacks = List<List<Calls>> where it.size <= 2
data HelperAttempt { asked: List<Candidate>, stacks: Stacks }
type HelperAttempts = List<HelperAttempt> where it.size <= 4

test "just the add that brings the first dumps warns, of just the helpers that match no call" (
  attempts: HelperAttempts,
) with scenarios {
  set_time_limit(120s)
  with_tool(() => {
    write_file("m", "module libabort 0x1000\n0x21 die\n0x22 quit\n")
    expect run_command("symbols m").exit_code == 0

    var kept = Set<Candidate>(), has_dumps = false
    for at, attempt in attempts {
      stacks = attempt.stacks.map(stack => stack.map(calls => calls.letters).join(""))
      for id, stack in stacks { write_file("{at}/{id}", dump_of(stack)) }

      // This has every call, but can't be read.
      write_file("{at}/damaged", dump_of("!ab") + [0])

      options = attempt.asked.map(candidate => " --helper {candidate.helper}").join("")
      result = run_command("add {at}{options}")

      if not has_dumps and not attempt.asked.is_empty() { kept = Set.of(attempt.asked) }
      is_refused = not attempt.asked.is_empty() and Set.of(attempt.asked) != kept
      is_first = not has_dumps and not stacks.is_empty()
      has_dumps = has_dumps or is_first

      unmatched = kept.filter(candidate => {
        candidate is not :built_in and not stacks.join("").bytes.any(c => candidate.calls.has(c))
      })

      expected = if is_first { unmatched.map(candidate => warning(candidate.helper)) } else { [] }
      expect result.exit_code == if is_refused { 2 } else { 1 }
      expect result.stderr.cut('\n').1 == expected.join("")
    }
  })
}

test "an add that's refused for a forgotten map leaves the warning to the one that isn't"
    with scenarios {
  with_maps(() => {
    expect run_command("symbols next.map").exit_code == 0
    expect_refused("add monday --helper mylgo", forgotten(["app 0x1000 has no map, and monday/1"]))
    expect run_command("add monday --helper mylgo --unnamed").stderr == warning("mylgo")
  })
}

test "of two adds at once, the one whose dumps come first warns" with scenarios {
  with_tool(() => {
    write_file("other.out", "")
    first = run_interrupted("add monday/1 --helper mylgo", _ => {
      write_file("other.out", run_command("add tuesday/4 --helper mylgo").stderr)
    })

    is_ahead = saved_catalog().members.value_at(0).path == "monday/1"
    expect (first.stderr, read_file("other.out") else panic("it was written"))
      == if is_ahead { (warning("mylgo"), "") } else { ("", warning("mylgo")) }
  })
}

test "whatever fails, a mistyped helper is never fixed without a word" with scenarios {
  with_tool(() => {
    var result = CommandResult {}
    simulate(() => { result = run_command("add monday/1 --helper mylgo") })
    again = run_command("add monday/1 --helper mylgo")
    expect (result.stderr + again.stderr).contains(warning("mylgo"))
  })
}

test "an add whose catalog is deleted under it warns if its dumps start the next one"
    with scenarios {
  options = each("", "--helper mylgo --helper app+0x61")
  with_tool(() => {
    expect run_command("add tuesday/4 --helper mylgo --helper app+0x61").exit_code == 0
    result = run_interrupted("add monday/1 {options}", _ => remove_files("dumpsort.catalog"))

    // The catalog may have been deleted after the save, or just before it.
    if read_file_bytes("dumpsort.catalog") is none { return }
    sorted = saved_catalog()
    is_warned = sorted.members.size == 1 and not sorted.helpers.is_empty()

    // An update starts again if its file is deleted under it, so the warning may come twice.
    once = warning("mylgo")
    expect result.stderr.replace(once + once, once) == if is_warned { once } else { "" }
  })
}
