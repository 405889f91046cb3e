import ./dump { Fault }
import ./fixtures { frames, module_name }
import ./modules { Module }

// A letter's function is at that letter's code in app.
const app = 0x1000
const abort = 0x2010
const log = 0x3010
const nowhere = 0x9000

fn crash_of(calls: [Int], fault: Fault = :bad_read) -> Dump {
  loaded = ModuleTable.of([
    Module { name: module_name("app"), base: 0x1000, size: 0x1000 },
    Module { name: module_name("libabort"), base: 0x2000, size: 0x1000 },
    Module { name: module_name("mylog"), base: 0x3000, size: 0x1000 },
  ]) else panic("they don't overlap")

  Dump { fault, program_counter: 0, loaded, calls: calls.map(n => u32(n)), is_stack_broken: false }
}

fn in_app(letters: Str) -> List<Int> { letters.bytes.map(letter => app + Int(letter)) }

fn helper(text: Str) -> Helper { Helper.read(text) else panic("a test's helpers are valid") }

test "the machine's helpers and code in no module are skipped, wherever they are" {
  calls = [abort, nowhere] + in_app("x") + [abort] + in_app("a") + [nowhere] + in_app("m")
  expect of(crash_of(calls), []) == frames("xam")
  expect of(crash_of([abort, nowhere]), []).is_empty()
}

test "each of the machine's modules for reporting errors is a helper" {
  module = module_name(each("libabort", "libassert", "libpanic"))
  expect is_helper(Frame { module, offset: 0x40 }, [])
  expect not is_helper(Frame { module: module_name("libc"), offset: 0x40 }, [])
}

test "a user's helper is one function or a whole module" {
  crash = crash_of([log] + in_app("xam"))
  expect of(crash, []).size == 4
  expect of(crash, [helper("mylog")]) == frames("xam")
  expect of(crash, [helper("mylog+0x10"), helper("app+0x78")]) == frames("am")
  expect of(crash, [helper("mylog+0x78")]).size == 4
}

test "only an overflow keeps its cycle" {
  expect of(crash_of(in_app("abam")), []) == frames("am")
  expect of(crash_of(in_app("abam"), :stack_overflow), []) == frames("bam")
}

test "a deep recursion doesn't hide its callers, and a long stack keeps its innermost frames" {
  expect of(crash_of(in_app("x" + "ba".repeat(500) + "m")), []) == frames("xbam")
  expect of(crash_of(in_app("abcdefghijklmnopqrstuvwxyz")), []) == frames("abcdefghijklmnop")
}

test "a helper reads back as it's written" {
  text = each("mylog", "app+0x0", "app+0xffffffff")
  expect "{helper(text)}" == text
}

test "a misspelled helper is refused" {
  expect Helper.read(each("", "+0x1", "app+", "app+10", "app+0x", "app+0x100000000")) is none
}
