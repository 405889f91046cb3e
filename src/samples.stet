// Makes up the crashes of a buggy program. A bug is the same whatever the seed, but each crash has
// its own load addresses, recursion depth and way of reaching the bug.

import random { Rng }
import ./dump { Fault }
import ./modules { Module, ModuleName }
import ./wren { Process }

// Each bug has functions of its own, and this many fit in a module.
pub type BugCount = Int where 1 <= it <= 100_000

type Library = app | libnet | libimage | libdb | libc | libassert | libabort

const own_libraries: List<Library> = [:app, :libnet, :libimage, :libdb]
const library_size = 0x200_0000
const function_size = 0x40

// These come first in each library, and any crash may pass through them.
const shared_functions = 64

data Function { library: Library, number: Int }

const copy_memory = Function { library: :libc, number: 1 }

const reporting: List<Function> = [
  Function { library: :libabort, number: 1 },
  Function { library: :libassert, number: 1 },
]

const start_up: List<Function> = [
  Function { library: :app, number: 0 },
  Function { library: :libc, number: 0 },
]

pub data Sample { bug: Int, process: Process }

// Bugs with low numbers are much commoner than the rest, as they are after a real release.
pub fn sample(seed: u32, number: Int, bugs: BugCount) -> Sample {
  var rng = random.stream(seed, number)
  bug = F64(bugs + 1).pow(rng.float()).to_int_clamped(1, bugs) - 1
  fault = Fault.all[bug % Fault.all.size]
  stack = bug_calls(bug, fault, edit rng) + outer_calls(edit rng)

  var slots = List.filled_by(Library.all.size, slot => slot + 1)
  rng.shuffle(edit slots)
  loaded = Library.all.map(library => Module {
    name: ModuleName.parse(library.name) else panic("a library's name is valid"),
    base: u32(slots[Int(library)] * 2 * library_size + rng.below(0x1000) * 0x1000),
    size: library_size,
  })

  calls = stack.map(each => loaded[Int(each.library)].base + u32(each.number * function_size))
  Sample { bug, process: Process { crash_id: rng.next(), fault, modules: loaded, calls } }
}

// Returns the calls that are the bug's own, starting from the fault.
fn bug_calls(bug: Int, fault: Fault, edit rng: Rng) -> List<Function> {
  library = own_libraries[bug % own_libraries.size]
  own = List.filled_by(4, i => Function { library, number: shared_functions + bug * 4 + i })

  match fault {
    :stack_overflow => repeated(own[..3], rng.between(600, 700)).reversed()
    :abort => reporting[..rng.between(1, 2)] + own[..3]
    :bad_write => [copy_memory] + own[..3]
    :bad_read => own[..2] + repeated([own[3], own[1]], 2 * rng.below(20)) + [own[2]]
    :bad_instruction | :divide_by_zero => copy own[..3]
  }
}

fn repeated(cycle: [Function], size: Size) -> List<Function> {
  List.filled_by(size, i => cycle[i % cycle.size])
}

// Returns one of the many ways in which the program can get to a bug.
fn outer_calls(edit rng: Rng) -> List<Function> {
  var calls = List<Function>()
  for _ in 0..rng.below(5) {
    calls.push(Function { library: :app, number: rng.between(1, 6) })
  }

  calls + start_up
}
