// Giving a catalog its maps, and sorting by the names in them.

import sim
import server/scenarios {
  CommandResult, check_all_or_nothing, check_concurrent, read_file_bytes, run_command, write_file,
}
import ../dump { Fault }
import ../fixtures { Letter }
import ./dumps { dump_of, in_library, release_dump }
import ./tool {
  after_monday, expect_refused, forgotten, heading, move_file, run_interrupted, saved_catalog,
  with_empty_disk, with_maps, with_tool,
}

test "symbols lists the builds by name and size, and changes no group or flag" with scenarios {
  with_maps(() => {
    expect_refused("symbols", "dumpsort.catalog: no such file or folder")
    expect run_command("add monday").exit_code == 0
    expect run_command("symbols") == CommandResult {}

    listed = CommandResult { stdout: "app 0x900  0 functions\napp 0x2000  1 function\n" }
    expect run_command("symbols next.map") == listed and run_command("symbols") == listed
    expect run_command("report").stdout == after_monday
  })
}

test "a build takes the same functions again, and a refused map saves nothing" with scenarios {
  with_maps(() => {
    write_file("bad.map", "module app 0x10\n\n0x10 f\n")
    write_file("empty.map", "")
    write_file("fewer.map", "module app 0x1000\n0x6d main\n")
    others = "can't take a map for app 0x1000: it already has a map with other functions"
    expect_refused("symbols app.map bad.map", "bad.map:3: the offset isn't below the module's size")
    expect_refused("symbols app.map empty.map", "empty.map: the map has no builds")
    expect_refused("symbols app.map gone.map", "gone.map: no such file or folder")
    expect_refused("symbols app.map other.map", others)

    expect run_command("symbols app.map").exit_code == 0
    saved = read_file_bytes("dumpsort.catalog")
    expect run_command("symbols again.map").stdout == "app 0x1000  4 functions\n"
    expect read_file_bytes("dumpsort.catalog") == saved
    expect_refused("symbols next.map other.map", others)
    expect_refused("symbols fewer.map", others)
  })
}

const cut_short = "the file may be cut short: it must end in a newline"

test "a map that's cut short in a line is refused, with or without --replace" with scenarios {
  with_empty_disk(() => {
    write_file("cut.map", "module app 0x10000\n0x0 main\n0x100 parse_he")
    expect_refused("symbols cut.map", "cut.map:3: {cut_short}")

    write_file(
      "v1.map",
      "module app 0x10000\n0x0 main\n0x100 parse_header\n0x200 f\n0x300 g\n0x400 h\n",
    )
    expect run_command("symbols v1.map") == CommandResult { stdout: "app 0x10000  5 functions\n" }

    write_file("two.map", "module libnet 0x10000\r\n0x0 send\r\n\r\nmodule libimage 0x101")
    expect_refused("symbols --replace v1.map two.map", "two.map:4: {cut_short}")
  })
}

test "a map is too late once a call in its build has been sorted, unless it was skipped"
    with scenarios {
  with_maps(() => {
    write_file("abort.map", "module libabort 0x1000\n0x21 die\n")
    expect run_command("add monday").exit_code == 0
    expect_refused(
      "symbols app.map",
      "can't take a map for app 0x1000: its dumps have been sorted without a map",
    )
    expect run_command("symbols abort.map").exit_code == 0
    expect run_command("add monday --catalog skipped --helper app").exit_code == 0
    expect run_command("symbols app.map --catalog skipped").exit_code == 0
  })
}

test "of several maps that are refused, the first is named" with scenarios {
  with_maps(() => {
    write_file("emptied.map", "module app 0x2000\n")
    expect run_command("add monday").exit_code == 0
    expect run_command("symbols next.map").exit_code == 0
    expect_refused(
      "symbols app.map emptied.map",
      "can't take a map for app 0x1000: its dumps have been sorted without a map",
    )
    expect_refused(
      "symbols emptied.map app.map",
      "can't take a map for app 0x2000: it already has a map with other functions",
    )
  })
}

test "the catalog records which of its mapped builds the sorted dumps call" with scenarios {
  with_maps(() => {
    expect run_command("symbols app.map next.map").exit_code == 0
    expect run_command("add monday").exit_code == 0
    expect run_command("symbols app.map").exit_code == 0
    sorted = saved_catalog()
    expect sorted.is_map_used.map((build, is_used) => "{build} {is_used}")
      == ["app 0x1000 true", "app 0x2000 false", "app 0x900 false"]
    expect sorted.unnamed.is_empty()
  })
}

test "calls with the same names land together, whatever their builds, bases and depths" (
  inner: List<Letter>,
  cycle: List<Letter>,
  outer: List<Letter>,
  fault: Fault,
) with scenarios {
  with_tool(() => {
    var map = "module app 0x100\n"
    for letter in "abcdef".bytes { map.add("0x{Int(letter).hex(1)} {Char(letter)}\n") }
    map.add("module app 0x200\n")
    for letter in "fedcba".bytes { map.add("0x{(199 - Int(letter)).hex(1)} {Char(letter)}\n") }
    write_file("m", map)
    write_file(
      "old",
      release_dump(1, fault, (inner + cycle + outer).map(letter => u32(letter)), size: 0x100),
    )
    deep = inner + cycle + cycle + outer
    write_file("new", release_dump(2, fault, deep.map(letter => 199 - u32(letter)), size: 0x200))
    expect run_command("symbols m").exit_code == 0
    expect heading(run_command("add old new")) == "2 dumps in 1 group, 1 new"
    expect saved_catalog().signatures.size == 1
  })
}

test "equally common signatures go by their offsets, and then by their names' bytes"
    with scenarios {
  with_maps(() => {
    write_file("m", "module app 0x1000\n0x61 b\n0x62 a\n0x63 Z\n")
    for name in ["a", "b", "c", "z"] { write_file("d/{name}", dump_of(name)) }
    expect run_command("symbols m").exit_code == 0
    expect run_command("add d").stdout.lines().filter_map(line => line.strip_prefix("   stack:   "))
      == ["app+0x7a", "app:Z", "app:a", "app:b"]
  })
}

test "each forgotten build is named, and one that's already unnamed isn't refused again"
    with scenarios {
  with_maps(() => {
    write_file("d/1", release_dump(1, :abort, [in_library, 0], size: 0x3000))
    write_file("d/2", release_dump(2, :abort, [0], size: 0x3000))
    write_file("d/3", release_dump(3, :abort, [0], size: 0x4000))
    expect run_command("add monday").exit_code == 0
    expect run_command("symbols next.map").exit_code == 0
    move_file("monday/1", "d/moved")
    expect_refused("add d", forgotten([
      "app 0x3000 has no map, and d/1",
      "app 0x4000 has no map, and d/3",
    ]))

    expect run_command("add d/1 --unnamed").exit_code == 0
    expect run_command("add d/2 tuesday").exit_code == 0
    expect_refused("add d", forgotten(["app 0x4000 has no map, and d/3"]))
  })
}

test "a map and another run at once act as if one ran after the other" with scenarios {
  set_time_limit(120s)
  other = each("add monday", "add typo --helper app+0x61", "symbols other.map")
  with_maps(() => check_concurrent("symbols app.map", other))
}

test "an add and a map for another build at once act as if one ran after the other" with scenarios {
  with_maps(() => check_concurrent("add monday", "symbols next.map"))
}

test "wherever an add is paused or killed, a map comes before all of its dumps or is refused"
    with scenarios {
  is_killed = each(false, true)
  with_maps(() => {
    _ = run_interrupted("add monday/1", process => {
      if is_killed { sim.kill(process) }
      _ = run_command("symbols app.map")
    })

    expect run_command("add monday/1 tuesday/5").exit_code == 0
    sorted = saved_catalog()
    expect sorted.signatures.size == 1
    expect sorted.founders[0][0].is_named == (sorted.symbols.maps.size == 1)
  })
}

test "whatever fails, the catalog has all of the maps or none" with scenarios {
  with_maps(() => check_all_or_nothing("symbols app.map next.map"))
}
