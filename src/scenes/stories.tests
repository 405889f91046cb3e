// Whole sessions, which cross several topics and check each answer in full.

import server/scenarios { CommandResult, run_command, write_file }
import ../modules { Module }
import ./dumps { dump_in, in_library, module_at, overrun, release_dump }
import ./tool { expect_refused, forgotten, signature_line, warning, with_empty_disk }

test "a week of slips, moves and late dumps" with scenarios {
  with_empty_disk(() => {
    memcpy = in_library + 0x40
    write_file("monday/a.dmp", release_dump(1, :bad_write, [memcpy, 0x1000, 0]))
    write_file("monday/b.dmp", release_dump(2, :bad_write, [memcpy, 0x1000, 0]))
    write_file("monday/c.dmp", release_dump(3, :divide_by_zero, [0x2000, 0]))
    expect run_command("add mondya") == CommandResult {
      exit_code: 1,
      stdout: "0 dumps in 0 groups, 0 new\n",
      stderr: "dumpsort: skipped mondya: no such file or folder\n",
    }

    first = """
      3 dumps in 2 groups, 2 new

      1. G1  2 dumps (66.7%)  NEW
         typical: monday/a.dmp (bad write)
         stack:   app+0x1000 < app+0x0

      2. G2  1 dump (33.3%)  NEW
         typical: monday/c.dmp (divide by zero)
         stack:   app+0x2000 < app+0x0

      """

    expect run_command("add monday --helper libc+0x40") == CommandResult { stdout: first }
    expect run_command("show monday/a.dmp --catalog typo.catalog")
      == CommandResult { exit_code: 2, stderr: "dumpsort: typo.catalog: no such file or folder\n" }

    write_file("archive/c.dmp", release_dump(3, :divide_by_zero, [0x2000, 0]))
    expect run_command("add archive")
      == CommandResult { stdout: first.replace("monday/c.dmp", "archive/c.dmp") }

    write_file("monday/a.dmp", release_dump(4, :bad_read, [0x3000, 0]))
    replaced = """
      4 dumps in 3 groups, 1 new

      1. G1  2 dumps (50.0%)
         typical: monday/b.dmp (bad write)
         stack:   app+0x1000 < app+0x0

      2. G2  1 dump (25.0%)
         typical: archive/c.dmp (divide by zero)
         stack:   app+0x2000 < app+0x0

      3. G3  1 dump (25.0%)  NEW
         typical: monday/a.dmp (bad read)
         stack:   app+0x3000 < app+0x0

      """

    expect run_command("add monday/a.dmp") == CommandResult { stdout: replaced }
    expect run_command("members G1")
      == CommandResult { stdout: "monday/a.dmp [replaced]\nmonday/b.dmp\n" }

    write_file("late/a.dmp", release_dump(1, :bad_write, [memcpy, 0x1000, 0]))
    write_file("late/e.dmp", release_dump(5, :bad_write, [memcpy, 0x1000, 0]))
    late = """
      5 dumps in 3 groups, 0 new

      1. G1  3 dumps (60.0%)
         typical: late/a.dmp (bad write)
         stack:   app+0x1000 < app+0x0

      2. G2  1 dump (20.0%)
         typical: archive/c.dmp (divide by zero)
         stack:   app+0x2000 < app+0x0

      3. G3  1 dump (20.0%)
         typical: monday/a.dmp (bad read)
         stack:   app+0x3000 < app+0x0

      """

    expect run_command("add late") == CommandResult { stdout: late }

    since = """
      5 dumps in 3 groups, 2 new

      2. G2  1 dump (20.0%)  NEW
         typical: archive/c.dmp (divide by zero)
         stack:   app+0x2000 < app+0x0

      3. G3  1 dump (20.0%)  NEW
         typical: monday/a.dmp (bad read)
         stack:   app+0x3000 < app+0x0

      """

    expect run_command("report --since G1 --top 0") == CommandResult { stdout: since }
  })
}

test "a bug is followed into the next release" with scenarios {
  with_empty_disk(() => {
    write_file(
      "v1.map",
      "module libc 0x10000\n0x40 memcpy\n\nmodule app 0x10000\n0x0 main\n0x1000 parse_header\n0x1040 draw_row\n0x2000 walk\n",
    )
    expect run_command("symbols v1.map")
      == CommandResult { stdout: "app 0x10000  4 functions\nlibc 0x10000  1 function\n" }

    (v2, v3, memcpy) = (u32(0x10100), u32(0x10200), in_library + 0x40)
    write_file("monday/a.dmp", release_dump(1, :bad_write, [memcpy, 0x1000, 0x2000, 0]))
    write_file("monday/b.dmp", release_dump(2, :bad_write, [
      memcpy,
      0x1000,
      0x2000,
      0x2000,
      0x2000,
      0,
    ]))
    write_file("monday/c.dmp", release_dump(3, :bad_write, [memcpy, 0x1040, 0]))
    write_file(
      "monday/d.dmp",
      release_dump(4, :bad_read, [0x4000, in_library + 0x20, 0], library: "libnet"),
    )
    monday = """
      4 dumps in 3 groups, 3 new

      1. G1  2 dumps (50.0%)  NEW
         typical: monday/a.dmp (bad write)
         stack:   app:parse_header < app:walk < app:main

      2. G2  1 dump (25.0%)  NEW
         typical: monday/d.dmp (bad read)
         stack:   app+0x4000 < libnet+0x20 < app:main

      3. G3  1 dump (25.0%)  NEW
         typical: monday/c.dmp (bad write)
         stack:   app:draw_row < app:main

      """

    expect run_command("add monday --helper libc:memcpy") == CommandResult { stdout: monday }

    write_file(
      "tuesday/e.dmp",
      release_dump(18, :bad_write, [memcpy, 0x1040, 0x2040, 0x2040, 0x10], size: v2),
    )
    write_file("tuesday/f.dmp", release_dump(6, :divide_by_zero, [0x1000, 0x2040, 0x10], size: v2))
    write_file("tuesday/g.dmp", release_dump(7, :bad_write, [memcpy, 0x1040, 0]))
    write_file("tuesday/h.dmp", release_dump(8, :bad_write, [memcpy, 0x3000, 0x10], size: v2))
    expect_refused("add tuesday", forgotten(["app 0x10100 has no map, and tuesday/e.dmp"]))

    write_file(
      "v2.map",
      "# release 2\r\nmodule app 0x10100\r\n0x2040\twalk\r\n0x1040 parse_header\r\n"
        + "0x1000 load_font\r\n0x3000 draw_row\r\n0x10 main\r\nmodule libc 0x10000\r\n0x40 memcpy\r\n",
    )
    expect run_command("symbols v2.map") == CommandResult {
      stdout: "app 0x10000  4 functions\napp 0x10100  5 functions\nlibc 0x10000  1 function\n",
    }

    tuesday = """
      8 dumps in 4 groups, 1 new

      1. G1  3 dumps (37.5%)
         typical: monday/a.dmp (bad write)
         stack:   app:parse_header < app:walk < app:main

      2. G3  3 dumps (37.5%)
         typical: monday/c.dmp (bad write)
         stack:   app:draw_row < app:main

      3. G2  1 dump (12.5%)
         typical: monday/d.dmp (bad read)
         stack:   app+0x4000 < libnet+0x20 < app:main

      4. G4  1 dump (12.5%)  NEW
         typical: tuesday/f.dmp (divide by zero)
         stack:   app:load_font < app:walk < app:main

      """

    expect run_command("add tuesday") == CommandResult { stdout: tuesday }

    // The tests' own writer has each fault 0x1c into its function.
    shown = """
      fault:     bad write at libc+0x5c
      group:     G1
      signature: app:parse_header < app:walk < app:main
      modules:
        0x24000000-0x24010100  app
        0x25000000-0x25010000  libc
      calls:
        0x25000040  libc:memcpy
        0x24001040  app:parse_header
        0x24002040  app:walk
        0x24002040  app:walk
        0x24000010  app:main

      """

    expect run_command("show tuesday/e.dmp") == CommandResult { stdout: shown }

    write_file("stray/i.dmp", release_dump(9, :bad_write, [memcpy, 0x1000, 0x2000, 0], size: v3))
    stray = """
      9 dumps in 5 groups, 1 new

      5. G5  1 dump (11.1%)  NEW
         typical: stray/i.dmp (bad write)
         stack:   app+0x1000 < app+0x2000 < app+0x0

      """

    expect run_command("add stray --unnamed --top 0") == CommandResult { stdout: stray }

    write_file("v3.map", "module app 0x10200\n0x0 main\n0x1000 parse_header\n")
    expect_refused(
      "symbols v3.map",
      "can't take a map for app 0x10200: its dumps have been sorted without a map",
    )
  })
}

test "a stale map is corrected before its release's dumps come" with scenarios {
  with_empty_disk(() => {
    write_file(
      "v1.map",
      "module app 0x10000\n0x0 main\n0x1000 parse_header\n0x1040 read_file\n0x2000 draw\n",
    )
    write_file("stale.map", "module app 0x10100\n0x0 main\n0x1000 parse_header\n0x3000 old_cache\n")
    write_file("net.map", "module libnet 0x10000\n0x0 send\n0x40 log_error\n")
    expect run_command("symbols v1.map stale.map net.map") == CommandResult {
      stdout: "app 0x10000  4 functions\napp 0x10100  3 functions\nlibnet 0x10000  2 functions\n",
    }

    v2: u32 = 0x10100
    write_file("r1/a.dmp", release_dump(1, :bad_read, [0x1000, 0x1040, 0], library: "libnet"))
    write_file("r1/b.dmp", release_dump(2, :bad_read, [0x1000, 0x1040, 0], library: "libnet"))
    write_file("r1/c.dmp", release_dump(3, :divide_by_zero, [0x2000, 0]))
    first = """
      3 dumps in 2 groups, 2 new

      1. G1  2 dumps (66.7%)  NEW
         typical: r1/a.dmp (bad read)
         stack:   app:parse_header < app:read_file < app:main

      2. G2  1 dump (33.3%)  NEW
         typical: r1/c.dmp (divide by zero)
         stack:   app:draw < app:main

      """

    expect run_command("add r1 --helper libnet:log_error")
      == CommandResult { stdout: first, stderr: warning("libnet:log_error") }

    write_file(
      "v2.map",
      "module app 0x10100\n0x0 main\n0x1010 parse_header\n0x1050 read_file\n0x2010 draw\n",
    )
    write_file("short.map", "module libnet 0x10000\n0x0 send\n")
    write_file("v3.map", "module app 0x10200\n0x0 main\n")
    expect_refused(
      "symbols --replace v2.map short.map",
      "none of the catalog's maps would have the helper libnet:log_error",
    )
    expect_refused(
      "symbols v2.map",
      "can't take a map for app 0x10100: it already has a map with other functions",
    )
    expect_refused(
      "symbols --replace stale.map v2.map",
      "can't take a map for app 0x10100: it's given twice, with other functions",
    )
    expect run_command("symbols --replace v2.map v3.map") == CommandResult {
      stdout: "app 0x10000  4 functions\napp 0x10100  4 functions\napp 0x10200  1 function\n"
        + "libnet 0x10000  2 functions\n",
    }

    expect run_command("report") == CommandResult { stdout: first }

    write_file(
      "r2/a.dmp",
      release_dump(4, :bad_read, [0x1010, 0x1050, 0], size: v2, library: "libnet"),
    )
    write_file("r2/b.dmp", release_dump(5, :divide_by_zero, [0x2010, 0], size: v2))
    write_file("r2/c.dmp", release_dump(6, :bad_write, [0x3000, 0], size: v2))
    expect signature_line("r2/b.dmp") == "signature: app:draw < app:main"
    second = """
      6 dumps in 3 groups, 1 new

      1. G1  3 dumps (50.0%)
         typical: r1/a.dmp (bad read)
         stack:   app:parse_header < app:read_file < app:main

      2. G2  2 dumps (33.3%)
         typical: r1/c.dmp (divide by zero)
         stack:   app:draw < app:main

      3. G3  1 dump (16.7%)  NEW
         typical: r2/c.dmp (bad write)
         stack:   app+0x3000 < app:main

      """

    expect run_command("add r2") == CommandResult { stdout: second }
    expect_refused(
      "symbols --replace v2.map --catalog mistyped.catalog",
      "mistyped.catalog: no such file or folder",
    )
  })
}

test "a week of odd names, a mistyped helper and overwritten stacks" with scenarios {
  with_empty_disk(() => {
    write_file(
      "v1.map",
      "module app 0x10000\n0x0 main\n0x100 parse_header\n0x200 f\n0x300 g\n0x400 h\n",
    )
    expect run_command("symbols v1.map").exit_code == 0

    paths = ["d/a\t1.dmp", "d/b\nit's\\é.dmp", "d/c it's\\é.dmp", "d/d\u{202e}.dmp", "$'e'"]
    for id, path in paths {
      write_file(
        path,
        release_dump(u64(id + 1), :bad_read, [in_library + 0x40, 0x100, 0], library: "mylog"),
      )
    }

    first = """
      5 dumps in 1 group, 1 new

      1. G1  5 dumps (100.0%)  NEW
         typical: $'d/a\\x091.dmp' (bad read)
         stack:   app:parse_header < app:main

      """

    expect run_command(`add d "\$'e'" --helper mylgo --helper mylog`)
      == CommandResult { stdout: first, stderr: warning("mylgo") }

    write_file("d/a\t1.dmp", release_dump(6, :bad_write, [0x200, 0], library: "mylog"))
    second = """
      6 dumps in 2 groups, 1 new

      1. G1  5 dumps (83.3%)
         typical: $'d/b\\x0ait\\'s\\\\é.dmp' (bad read)
         stack:   app:parse_header < app:main

      2. G2  1 dump (16.7%)  NEW
         typical: $'d/a\\x091.dmp' (bad write)
         stack:   app:f < app:main

      """

    expect run_command("add 'd/a\t1.dmp'") == CommandResult { stdout: second }
    expect run_command("members G1").stdout.lines() == [
      `$'d/a\x091.dmp' [replaced]`,
      `$'d/b\x0ait\'s\\é.dmp'`,
      `d/c it's\é.dmp`,
      `$'d/d\xe2\x80\xae.dmp'`,
      `$'$\'e\''`,
    ]

    var calls: List<u32> = [0x400, 0x200]
    for turns in 0..3 {
      file = release_dump(u64(turns + 7), :bad_read, calls + [0], library: "mylog")
      write_file("smashed/{turns}.dmp", overrun(file, calls.size - 1, [0x4141_4141]))
      calls.extend([0x300, 0x200])
    }

    smashed = """
      9 dumps in 4 groups, 2 new

      2. G3  2 dumps (22.2%)  NEW
         typical: smashed/1.dmp (bad read)
         stack:   app:h < app:f < app:g

      4. G4  1 dump (11.1%)  NEW
         typical: smashed/0.dmp (bad read)
         stack:   app:h

      """

    expect run_command("add smashed --top 0") == CommandResult { stdout: smashed }
  })
}

// Returns app, libabort and libassert, in one of two orders in memory.
fn three_modules(is_app_last: Bool) -> List<Module> {
  bases: [u32; 3] = if is_app_last {
    [0x5000_0000, 0x1100_0000, 0x2200_0000]
  } else {
    [0x1000_0000, 0x2000_0000, 0x3000_0000]
  }

  names = ["app", "libabort", "libassert"]
  List.filled_by(3, i => module_at(names[i], bases[i], 0x1_0000))
}

test "a release's overflows, aborts and near misses are sorted, and its map is then final"
    with scenarios {
  with_empty_disk(() => {
    write_file("stale.map", "module app 0x10000\n0x0 main\n0x100 parse\n")
    write_file(
      "v1.map",
      "module app 0x10000\n0x0 main\n0x100 run\n0x200 parse\n0x300 value\n0x400 array\n0x500 check\n"
        + "0x600 draw\n0x700 fill\n0x1000 blit\n0x1100 layout\n0x1200 paint\n0x1300 resize\n"
        + "module libabort 0x10000\n0x40 die\n",
    )
    expect_refused(
      "symbols stale.map v1.map",
      "can't take a map for app 0x10000: it already has a map with other functions",
    )
    expect run_command("symbols v1.map")
      == CommandResult { stdout: "app 0x10000  12 functions\nlibabort 0x10000  1 function\n" }

    (low, high) = (three_modules(false), three_modules(true))
    (die, assert) = (in_library + 0x40, 2 * in_library + 0x40)
    overflow: List<u32> = [0x400, 0x300, 0x400, 0x300, 0x200, 0]
    abort = dump_in(low, [die, assert, 0x500, 0x100, 0], 11, :abort)
    bad_write = dump_in(low, [0x1000, 0x700, 0x600, 0x1200, 0x100, 0], 2, :bad_write)
    write_file("d/1.dmp", dump_in(low, overflow, 17, :stack_overflow))
    write_file("d/2.dmp", dump_in(high, [0x300] + overflow, 12, :stack_overflow))
    write_file("d/3.dmp", abort)
    write_file("d/4.dmp", dump_in(high, [die, 0x500, 0x100, 0], 533, :abort))
    write_file("d/5.dmp", abort)
    write_file("d/6.dmp", bad_write)
    write_file("d/cut.dmp", bad_write[..bad_write.size - 1])
    first = """
      5 dumps in 3 groups, 3 new

      1. G1  2 dumps (40.0%)  NEW
         typical: d/1.dmp (stack overflow)
         stack:   app:array < app:value < app:parse < app:main

      2. G2  2 dumps (40.0%)  NEW
         typical: d/3.dmp (abort)
         stack:   app:check < app:run < app:main

      3. G3  1 dump (20.0%)  NEW
         typical: d/6.dmp (bad write)
         stack:   app:blit < app:fill < app:draw < app:paint < app:run < ...

      """

    expect run_command("add d") == CommandResult {
      exit_code: 1,
      stdout: first,
      stderr: "dumpsort: skipped d/cut.dmp: the dump is damaged or cut short: its checksum is wrong\n",
    }

    write_file("e/1.dmp", dump_in(low, [0x1000, 0x1100, 0x600, 0x1200, 0x100, 0], 1, :bad_write))
    write_file("e/2.dmp", dump_in(high, [0x1000, 0x1100, 0x600, 0x1200, 0x100, 0], 8, :bad_write))
    write_file("e/3.dmp", dump_in(low, [0x1000, 0x1100, 0x600, 0x1300, 0x100, 0], 4, :bad_write))
    second = """
      8 dumps in 4 groups, 1 new

      1. G3  3 dumps (37.5%)
         typical: e/1.dmp (bad write)
         stack:   app:blit < app:layout < app:draw < app:paint < app:run < ...

      4. G4  1 dump (12.5%)  NEW
         typical: e/3.dmp (bad write)
         stack:   app:blit < app:layout < app:draw < app:resize < app:run < ...

      """

    expect run_command("add e --top 1") == CommandResult { stdout: second }

    wild = dump_in(low, [0x2_0000, 0x700, 0x600, 0x100, 0], 17, :bad_instruction)
    write_file("broken.dmp", overrun(wild, 3, [0x4141_4141]))
    shown = """
      fault:     bad instruction at an address in no module
      group:     not in the catalog
      signature: app:fill < app:draw
      modules:
        0x10000000-0x10010000  app
        0x20000000-0x20010000  libabort
        0x30000000-0x30010000  libassert
      calls:
        0x10020000  an address in no module
        0x10000700  app:fill
        0x10000600  app:draw
        (the rest of the stack is broken)

      """

    expect run_command("show broken.dmp") == CommandResult { stdout: shown }
    expect_refused(
      "add e --helper app:blit",
      "a catalog keeps the helpers that it was started with: none",
    )

    write_file("abort.map", "module libabort 0x10000\n0x40 quit\n0x100 trap\n")
    expect_refused(
      "symbols --replace abort.map stale.map",
      "can't take a map for app 0x10000: its dumps have been sorted with the map that it has",
    )
    expect run_command("symbols --replace abort.map")
      == CommandResult { stdout: "app 0x10000  12 functions\nlibabort 0x10000  2 functions\n" }
  })
}
