import ./dump { Fault }
import ./fixtures { frames, module_name }
import ./modules { Module }

// A letter's function is at that letter's code in app.
const app = 0x1000
const abort = 0x2010
const log = 0x3010
const nowhere = 0x9000

fn crash_of(calls: [Int], fault: Fault = :bad_read) -> Dump {
  loaded = ModuleTable.of([
    Module { name: module_name("app"), base: 0x1000, size: 0x1000 },
    Module { name: module_name("libabort"), base: 0x2000, size: 0x1000 },
    Module { name: module_name("mylog"), base: 0x3000, size: 0x1000 },
  ]) else panic("they don't overlap")

  Dump { fault, program_counter: 0, loaded, calls: calls.map(n => u32(n)), is_stack_broken: false }
}

fn in_app(letters: Str) -> List<Int> { letters.bytes.map(letter => app + Int(letter)) }

fn helper(text: Str) -> Helper { Helper.read(text) else panic("a test's helpers are valid") }

test "the machine's helpers and code in no module are skipped, wherever they are" {
  calls = [abort, nowhere] + in_app("x") + [abort] + in_app("a") + [nowhere] + in_app("m")
  expect of(crash_of(calls), [], Symbols {}) == frames("xam")
  expect of(crash_of([abort, nowhere]), [], Symbols {}).is_empty()
}

test "each of the machine's modules for reporting errors is a helper" {
  module = module_name(each("libabort", "libassert", "libpanic"))
  expect is_helper(Frame { module, number: 0x40 }, [], Symbols {})
  expect not is_helper(Frame { module: module_name("libc"), number: 0x40 }, [], Symbols {})
}

test "a user's helper is one function or a whole module" {
  crash = crash_of([log] + in_app("xam"))
  expect of(crash, [], Symbols {}).size == 4
  expect of(crash, [helper("mylog")], Symbols {}) == frames("xam")
  expect of(crash, [helper("mylog+0x10"), helper("app+0x78")], Symbols {}) == frames("am")
  expect of(crash, [helper("mylog+0x78")], Symbols {}).size == 4
}

test "only an overflow keeps its cycle" {
  expect of(crash_of(in_app("abam")), [], Symbols {}) == frames("am")
  expect of(crash_of(in_app("abam"), :stack_overflow), [], Symbols {}) == frames("bam")
}

test "a deep recursion doesn't hide its callers, and a long stack keeps its innermost frames" {
  expect of(crash_of(in_app("x" + "ba".repeat(500) + "m")), [], Symbols {}) == frames("xbam")
  expect of(crash_of(in_app("abcdefghijklmnopqrstuvwxyz")), [], Symbols {})
    == frames("abcdefghijklmnop")
}

test "a helper reads back as it's written" {
  text = each("mylog", "app+0x0", "app+0xffffffff", "app:a::operator+", "app:0x10")
  expect "{helper(text)}" == text
}

test "a misspelled helper is refused" {
  expect Helper.read(
    each(
      "",
      "+0x1",
      "app+",
      "app+10",
      "app+0x",
      "app+0x100000000",
      "app:",
      ":f",
      "app:a b",
      "app+0x1:f",
    )
  ) is none
}

fn symbols_of(file: Str) -> Symbols {
  var known = Symbols {}
  for map in symbols.parse(file) { known.put(map.build, map.functions) }
  known
}

test "a call is named only at the very offset that its own build's map lists" {
  known = symbols_of("module app 0x1000\n0x61 f\n0x63 g\nmodule app 0x2000\n0x62 h\n")
  crash = crash_of(in_app("abc"))
  expect of(crash, [], known).map(frame => known.describe(frame)) == ["app:f", "app+0x62", "app:g"]
  expect of(crash, [helper("app:f"), helper("app:h"), helper("mylog:g")], known)
    == of(crash, [], known)[1..]
}

test "a build with no map is relied on by any call that isn't skipped, however far out" {
  crash = crash_of([abort, nowhere] + in_app("abcdefghijklmnopqrstuvwxyz") + [log, log + 1])
  cases: List<(Text, Text)> = [
    ("libc", "app 0x1000, mylog 0x1000"),
    ("mylog+0x10", "app 0x1000, mylog 0x1000"),
    ("mylog", "app 0x1000"),
  ]

  for (skipped, expected) in cases {
    builds = builds_relied_on(crash, [helper(skipped)], Symbols {})
    expect builds.map(build => "{build}").join(", ") == expected
  }

  known = symbols_of("module app 0x1000\nmodule mylog 0x2000\n")
  expect builds_relied_on(crash, [], known).map(build => "{build}")
    == ["app 0x1000", "mylog 0x1000"]
}

test "a build with a map is relied on by any call, even one that's skipped, and not without one" {
  known = symbols_of("module app 0x1000\nmodule mylog 0x1000\n0x10 say\n")
  expect builds_relied_on(crash_of([log]), [helper("mylog:say")], known).map(build => "{build}")
    == ["mylog 0x1000"]
}
