// What does and doesn't part two dumps of one crash.

import server/scenarios { CommandResult, run_command, write_file }
import ../dump { Fault }
import ../fixtures { Letter }
import ../wren { Process }
import ./dumps { Bases, dump_of, module_at, overrun }
import ./tool { after_monday, after_tuesday, heading, signature_line, with_tool }

test "groups keep their names as their ranks change, and a repeated add changes nothing"
    with scenarios {
  with_tool(() => {
    expect run_command("add monday") == CommandResult { stdout: after_monday }
    expect run_command("add tuesday") == CommandResult { stdout: after_tuesday }
    expect run_command("add monday/1 tuesday monday") == CommandResult { stdout: after_tuesday }
  })
}

test "load addresses and recursion depth don't part two dumps" (
  inner: List<Letter>,
  cycle: List<Letter>,
  outer: List<Letter>,
  depth: u8,
  bases: Bases,
  fault: Fault,
) with scenarios {
  shallow = (inner + cycle + outer).map(letter => u8(letter))
  deep = (inner + List.filled(Int(depth) + 1, cycle).join([]) + outer).map(letter => u8(letter))
  with_tool(() => {
    write_file("shallow", dump_of(shallow, id: 1, fault: fault))
    write_file("deep", dump_of(deep, id: 2, bases: bases, fault: fault))
    expect heading(run_command("add shallow")) == "1 dump in 1 group, 1 new"
    expect heading(run_command("add deep")) == "2 dumps in 1 group, 0 new"
  })
}

test "an overrun whose text looks like an address in a module doesn't start a group"
    with scenarios {
  text: List<u32> = [0x0a0a_0a0a, 0x0a0a_0a0a, 0x0a0a_0a0a]
  with_tool(() => {
    write_file("d/1", overrun(dump_of("!xam", bases: Bases { app: 1 }), 1, text))
    write_file("d/2", overrun(dump_of("!xam", bases: Bases { app: 0x5050 }), 1, text))
    expect heading(run_command("add d")) == "2 dumps in 1 group, 1 new"
  })
}

// These are added to the base of app, so that they point into it, into libabort or past them. It
// takes two to reach a record's function.
type Offsets = List<u16> where it.size >= 2

test "an overrun stack lands with the calls that weren't overrun, wherever its modules were" (
  intact: List<Letter>,
  overwritten: Letter,
  outer: List<Letter>,
  offsets: Offsets,
  first: Bases,
  second: Bases,
  fault: Fault,
) with scenarios {
  stack = (intact + [overwritten] + outer).map(letter => u8(letter))
  words = offsets.map(offset => u32(first.app) * 0x2000 + u32(offset))
  with_tool(() => {
    write_file("d/intact", dump_of(stack[..intact.size], id: 0, fault: fault))
    write_file(
      "d/1",
      overrun(dump_of(stack, id: 1, bases: first, fault: fault), intact.size, words),
    )
    write_file(
      "d/2",
      overrun(dump_of(stack, id: 2, bases: second, fault: fault), intact.size, words),
    )
    expect heading(run_command("add d")) == "3 dumps in 1 group, 1 new"

    expected = signature_line("d/intact")
    expect signature_line("d/1") == expected and signature_line("d/2") == expected
  })
}

// The remaining tests show limits that README.md gives.
test "an overwritten link can part one crash by depth, as a new group" with scenarios {
  with_tool(() => {
    write_file("shallow", overrun(dump_of("hfm"), 1, [0x4141_4141]))
    write_file("deep", overrun(dump_of("hfgfm"), 3, [0x4141_4141]))
    expect heading(run_command("add shallow")) == "1 dump in 1 group, 1 new"
    expect heading(run_command("add deep")) == "2 dumps in 2 groups, 1 new"
    expect signature_line("shallow") == "signature: app+0x68"
    expect signature_line("deep") == "signature: app+0x68 < app+0x66 < app+0x67"
  })
}

test "a zero byte on a link can part one crash by depth" with scenarios {
  with_tool(() => {
    for depth in 1..=20 {
      file = dump_of("h" + "w".repeat(depth) + "m")
      link = file.load_le32(20) + 16  // Each of these calls takes 16 bytes of the stack.
      write_file("d/{depth}", overrun(file, 0, [link & 0xffff_ff00]))
    }

    expect heading(run_command("add d")) == "20 dumps in 2 groups, 2 new"
  })
}

test "a call that doesn't move with its module can part one crash by load address" with scenarios {
  with_tool(() => {
    for id, base in [u32(0x1000_0000), u32(0x4100_0000)] {
      app = module_at("app", base, 0x200_0000)
      crash = Process { crash_id: 0, fault: :bad_read, modules: [app], calls: [0x4141_4141, base] }
      write_file("{id}", wren.write_dump(crash))
    }

    expect heading(run_command("add 0")) == "1 dump in 1 group, 1 new"
    expect heading(run_command("add 1")) == "2 dumps in 2 groups, 1 new"
  })
}

test "an overflow goes under the function where it happened, unless that's running further out"
    with scenarios {
  with_tool(() => {
    write_file("once", dump_of("fssssm", fault: :stack_overflow))
    write_file("twice", dump_of("fssssfm", fault: :stack_overflow))
    expect signature_line("once") == "signature: app+0x66 < app+0x73 < app+0x6d"
    expect signature_line("twice") == "signature: app+0x73 < app+0x66 < app+0x6d"
  })
}

test "a runaway cycle has a group for each function at which it's entered" with scenarios {
  with_tool(() => {
    for cycle in ["cba", "acb", "bac"] {
      write_file("d/{cycle}", dump_of(cycle.repeat(5) + "m", fault: :stack_overflow))
    }

    expect heading(run_command("add d")) == "3 dumps in 3 groups, 3 new"
  })
}
