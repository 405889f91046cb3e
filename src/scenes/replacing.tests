// Correcting a map with `symbols --replace`.

import sim
import server/scenarios {
  CommandResult, check_all_or_nothing, check_concurrent, read_file_bytes, run_command, write_file,
}
import ../fixtures { Letter }
import ../symbols
import ./dumps { dump_in, dump_of, module_at, release_dump }
import ./tool {
  expect_refused, heading, remove_files, run_interrupted, saved_catalog, saved_groups, with_maps,
  with_tool,
}

test "a replacement needs files and a catalog, and doesn't start one" with scenarios {
  with_maps(() => {
    expect_refused("symbols --replace app.map", "dumpsort.catalog: no such file or folder")
    expect_refused(
      "symbols --replace app.map --catalog gone/all",
      "gone/all: no such file or folder",
    )
    expect run_command("symbols app.map").exit_code == 0
    expect_refused("symbols --replace", "--replace needs a map's file")
    expect_refused("symbols --replace other.map gone.map", "gone.map: no such file or folder")
  })
}

test "a replacement gives a build its first map under the usual rules" with scenarios {
  with_maps(() => {
    write_file("log.map", "module mylog 0x1000\n")
    write_file("twice.map", "module new 0x1\nmodule new 0x1\n0x0 f\n")
    expect run_command("add monday --helper mylog+0x10").exit_code == 0
    expect_refused(
      "symbols --replace next.map app.map",
      "can't take a map for app 0x1000: its dumps have been sorted without a map",
    )
    expect_refused(
      "symbols --replace log.map",
      "can't take a map for mylog 0x1000: its module has a helper that's given by offset",
    )
    expect_refused(
      "symbols --replace twice.map",
      "can't take a map for new 0x1: it's given twice, with other functions",
    )
    expect run_command("symbols --replace next.map next.map").exit_code == 0
  })
}

test "a helper may move to another build's map, but can't be left in none" with scenarios {
  with_maps(() => {
    write_file("none.map", "module app 0x1000\nmodule lib 0x1000\n0x61 walk\n")
    write_file("moved.map", "module app 0x2000\n0x61 walk\n")
    expect run_command("symbols app.map").exit_code == 0
    expect run_command("add typo --helper app:walk").exit_code == 1
    expect_refused(
      "symbols --replace none.map",
      "none of the catalog's maps would have the helper app:walk",
    )
    expect run_command("symbols --replace none.map moved.map").exit_code == 0

    // A name that's gone can't become a helper.
    expect_refused("add monday --helper app:draw", "none of the catalog's maps has app:draw")
  })
}

const used_map =
  "can't take a map for app 0x1000: its dumps have been sorted with the map that it has"

test "a map that dumps were sorted with can be given again, but not corrected" with scenarios {
  with_maps(() => {
    write_file("none.map", "module app 0x1000\n")
    expect run_command("symbols app.map").exit_code == 0
    expect run_command("add monday --helper app:walk").exit_code == 0
    saved = read_file_bytes("dumpsort.catalog")
    expect run_command("symbols --replace again.map")
      == CommandResult { stdout: "app 0x1000  4 functions\n" }
    expect read_file_bytes("dumpsort.catalog") == saved
    expect_refused("symbols --replace next.map other.map", used_map)
    expect_refused(
      "symbols --replace none.map",
      "none of the catalog's maps would have the helper app:walk",
    )
  })
}

test "a build that's given twice is named before a lost helper or a map that's in use"
    with scenarios {
  with_maps(() => {
    write_file("none.map", "module app 0x1000\n")
    expect run_command("symbols app.map").exit_code == 0
    expect run_command("add monday --helper app:walk").exit_code == 0
    expect_refused(
      "symbols --replace {each("none.map app.map", "app.map none.map")}",
      "can't take a map for app 0x1000: it's given twice, with other functions",
    )
  })
}

test "a call that's skipped by its name fixes its map, since another might not skip it"
    with scenarios {
  with_maps(() => {
    write_file("moved.map", "module app 0x1000\n0x62 walk\n")
    write_file("skipped", dump_of("a"))
    expect run_command("symbols app.map").exit_code == 0
    expect run_command("add skipped --helper app:walk").exit_code == 0
    expect_refused("symbols --replace moved.map", used_map)
  })
}

test "the map of a module that's skipped whole can always be corrected" with scenarios {
  with_maps(() => {
    write_file("abort.map", "module libabort 0x1000\n0x21 die\n")
    write_file("quit.map", "module libabort 0x1000\n0x21 quit\n")
    expect run_command("symbols app.map abort.map").exit_code == 0
    expect run_command("add monday --helper app").exit_code == 0
    expect run_command("symbols --replace other.map quit.map").exit_code == 0
    expect run_command("show monday/late/3").stdout
      .contains("libabort:quit\n  0x00012079  app:draw\n")
  })
}

test "whatever fails, a replacement saves all of its maps or none" with scenarios {
  with_maps(() => {
    write_file("stale.map", "module app 0x2000\n0x1 main\n")
    expect run_command("symbols app.map stale.map").exit_code == 0
    check_all_or_nothing("symbols --replace other.map next.map")
  })
}

test "a replacement and another run at once act as if one ran after the other" with scenarios {
  set_time_limit(120s)
  other = each("add monday/1", "add typo --helper app:walk", "symbols --replace again.map")
  with_maps(() => {
    write_file("fewer.map", "module app 0x1000\n0x6d main\n")
    expect run_command("symbols app.map").exit_code == 0
    check_concurrent("symbols --replace fewer.map", other)
  })
}

test "wherever an add is paused or killed, a replacement comes before all of its dumps or is refused"
    with scenarios {
  is_killed = each(false, true)
  with_maps(() => {
    expect run_command("symbols app.map").exit_code == 0
    _ = run_interrupted("add monday/1", process => {
      if is_killed { sim.kill(process) }
      _ = run_command("symbols --replace other.map")
    })

    expect run_command("add monday/1 tuesday/5").exit_code == 0
    expect saved_catalog().signatures.size == 1
  })
}

type Release = u32 where 1 <= it <= 3
type Shift = u32 where it <= 2
data Correction { release: Release, shift: Shift }
type Corrections = List<Correction> where 1 <= it.size <= 3
type Step = correct(Corrections) | crash(Release, List<Letter>)
type Steps = List<Step> where it.size <= 8

// Each shift names the functions differently, and moves the helper, app:f0.
fn shifted_map(release: Release, shift: Shift) -> Text {
  var map = "module app 0x{release}00\n"
  for n in 0..4 { map.add("0x{(0x61 + Int(shift) + n).hex(1)} f{n}\n") }
  map
}

test "a map is corrected unless a dump has called its build, and no crash is ever parted" (
  steps: Steps,
) with scenarios {
  set_time_limit(120s)
  with_tool(() => {
    var shifts = Map<Release, Shift>(), called = Set<Release>()
    for release in [Release(1), Release(2), Release(3)] { shifts[release] = 0 }
    write_file("m", shifts.map((release, shift) => shifted_map(release, shift)).join(""))
    expect run_command("symbols m").exit_code == 0
    expect run_command("add typo --helper app:f0").exit_code == 1

    for id, step in steps {
      match step {
        :correct(given) => {
          write_file("m", given.map(one => shifted_map(one.release, one.shift)).join(""))
          is_allowed = given.all(one => {
            given.all(other => other.release != one.release or other.shift == one.shift)
              and (not called.has(one.release) or shifts[one.release] == one.shift)
          })

          expect run_command("symbols --replace m").exit_code == if is_allowed { 0 } else { 2 }
          if is_allowed {
            for one in given { shifts[one.release] = one.shift }
          }
        }
        :crash(release, letters) => {
          calls = letters.map(letter => u32(letter))
          write_file("d/{id}", release_dump(u64(id + 1), :abort, calls, size: 0x100 * release))
          write_file("twins/{id}", release_dump(u64(id + 20), :abort, calls, size: 0x100 * release))
          expect run_command("add d/{id}").exit_code == 0
          if not calls.is_empty() { called.add(release) }
        }
      }

      known = saved_catalog().symbols
      expect shifts.all(
        (release, shift) => known.has_map(symbols.parse(shifted_map(release, shift))[0])
      )
    }

    // The same crashes come again, at other load addresses.
    _ = run_command("add twins")
    groups = saved_groups()
    for id, step in steps {
      if step is :crash(_, _) { expect groups["twins/{id}"] == groups["d/{id}"] }
    }
  })
}

// The release before --replace wrote these. Each has maps for app 0x2000000 and app 0x2000100. The
// second also has the dumps of `with_earlier_catalog`, which are of the first of those builds.
const earlier_maps: [u8] = embed "../golden/maps_only.catalog"
const earlier_dumps: [u8] = embed "../golden/maps_and_dumps.catalog"

fn with_earlier_catalog(saved: [u8], scene: fn()) {
  with_tool(() => {
    write_file("dumpsort.catalog", saved)
    write_file("v1.map", "module app 0x2000000\n")
    write_file("v2.map", "module app 0x2000100\n")
    expect run_command("sample --out a --count 2 --bugs 1").exit_code == 0
    scene()
  })
}

const used_v1 =
  "can't take a map for app 0x2000000: its dumps have been sorted with the map that it has"

test "an earlier release's catalog with no dumps has used none of its maps" with scenarios {
  with_earlier_catalog(earlier_maps, () => {
    expect run_command("symbols --replace v1.map").exit_code == 0
    expect run_command("add a").exit_code == 0
    expect run_command("symbols --replace v2.map").exit_code == 0
    write_file("v1.map", "module app 0x2000000\n0x0 main\n")
    expect_refused("symbols --replace v1.map", used_v1)
  })
}

const maybe_used = "can't take a map for app 0x2000100: its map may be in use. To find out, add "
  + "only the dumps that the catalog already holds, all in one `add`. A new dump may make the map "
  + "final. If one that it holds is gone, it takes a new catalog"

test "an earlier release's maps can be corrected once all of its dumps have been read again"
    with scenarios {
  with_earlier_catalog(earlier_dumps, () => {
    ranking = run_command("report")
    expect heading(ranking) == "2 dumps in 1 group, 1 new"
    expect_refused("symbols --replace v2.map", maybe_used)
    expect run_command("add a/1-000000.dmp a/1-000000.dmp") == ranking
    expect_refused("symbols --replace v2.map", maybe_used)

    expect run_command("add a") == ranking
    expect_refused("symbols --replace v1.map", used_v1)
    expect run_command("symbols --replace v2.map")
      == CommandResult { stdout: "app 0x2000000  2 functions\napp 0x2000100  0 functions\n" }
    expect run_command("report") == ranking
  })
}

test "the advice for an earlier release's maps works, and warns of each way that it can go wrong"
    with scenarios {
  (is_one_gone, new_build) = (each(false, true), each(none, u32(0x2000000), u32(0x2000100)))
  with_earlier_catalog(earlier_dumps, () => {
    advice = run_command("symbols --replace v2.map").stderr
    if is_one_gone { remove_files("a/1-000001.dmp") }
    if new_build is some(size) {
      write_file("a/new", dump_in([module_at("app", 0x1000, size)], [0], 1, :abort))
    }

    expect run_command("add a").exit_code == 0

    is_corrected = run_command("symbols --replace v2.map").exit_code == 0
    expect is_corrected == (not is_one_gone and new_build != 0x2000100)
    foretold = if is_corrected {
      "add only the dumps that the catalog already holds, all in one `add`"
    } else if is_one_gone {
      "is gone, it takes a new catalog"
    } else {
      "A new dump may make the map final"
    }

    expect advice.contains(foretold)
  })
}

test "a map that's given to an earlier release's catalog now can be corrected at once"
    with scenarios {
  command = each("symbols", "symbols --replace")
  with_earlier_catalog(earlier_dumps, () => {
    write_file("stale.map", "module app 0x2000200\n")
    write_file("v3.map", "module app 0x2000200\n0x0 main\n")
    expect run_command("{command} stale.map").exit_code == 0
    expect run_command("symbols --replace v3.map").stdout.ends_with("app 0x2000200  1 function\n")
  })
}
