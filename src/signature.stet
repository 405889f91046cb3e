// Reduces a dump to its signature: the frames that say what went wrong, starting from the fault.
// Sorting sees nothing else of a dump, so dumps with equal signatures can't be told apart.

part proofs/signature

import ./dump { Dump }
import ./modules { Build, Frame, ModuleName, ModuleTable }
import ./recursion
import ./symbols { Symbols }

// Frames further out than this would weigh too little to matter in a comparison.
pub const max_frames = 16

pub type Signature = List<Frame> where it.size <= max_frames

// Code that only reports an error, and so is on top of the stack in crashes of many causes.
pub data Helper { module: ModuleName, code: HelperCode = :whole_module }

// All of a module, or the one function that's at an offset or has a name.
pub type HelperCode = whole_module | offset(u32) | name(Text)

// Written as `mylog`, `app+0x1a40` or `libc:memcpy`.
pub Helper is Shown, FromText {
  misfit = "must be MODULE, MODULE+0xOFFSET or MODULE:FUNCTION"

  fn text(self) -> Text {
    match @code {
      :whole_module => "{@module}"
      :offset(offset) => @module.offset_text(offset)
      :name(name) => @module.function_text(name)
    }
  }

  fn read(text: Str) -> Helper? {
    // A function's name may have a plus or a colon in it, but a module's can't.
    if text.cut(':') is (owner, some(function)) {
      return Helper {
        module: try ModuleName.parse(owner),
        code: :name(try symbols.parse_name(function)),
      }
    }

    (name, rest) = text.cut('+')
    module = try ModuleName.parse(name)
    written = rest else return Helper { module }
    Helper { module, code: :offset(try symbols.parse_number(written)) }
  }
}

// The Wren's own modules for reporting errors.
const system_helpers: List<ModuleName> =
  ["libabort", "libassert", "libpanic"].map(name => ModuleName.parse(name) else panic("a bad name"))

// Returns true if every call in the module is skipped, whatever its name.
pub fn skips_module(module: ModuleName, helpers: [Helper]) -> Bool {
  system_helpers.has(module) or helpers.has(Helper { module })
}

fn is_helper(frame: Frame, helpers: [Helper], known: Symbols) -> Bool {
  system_helpers.has(frame.module) or helpers.any(helper => helper.covers(frame, known))
}

fn Helper.covers(self, frame: Frame, known: Symbols) -> Bool {
  // This runs for each helper on each call, and the offset is the quickest thing to rule out.
  if @code is :offset(offset) {
    return frame.number == offset and not frame.is_named and frame.module == @module
  }

  if frame.module != @module { return false }
  if @code is :name(name) { known.has_name(frame, name) } else { true }
}

// Returns true for a helper that's skipped without being asked for.
pub fn Helper.is_built_in(self) -> Bool { @code is :whole_module and system_helpers.has(@module) }

// Returns the helpers that match any of the dump's calls, in its signature or not.
pub fn helpers_called(crash: Dump, helpers: [Helper], known: Symbols) -> List<Helper> {
  claim every helper: Helper {
    result.has(helper)
      == (helpers.has(helper) and any address in crash.calls {
        crash.loaded.locate(address) is some(at) and helper.covers(known.frame_at(at), known)
      })
  }

  if helpers.is_empty() { return [] }

  // A deep stack is mostly the same few calls.
  frames =
    Set.of(crash.calls).filter_map(address => known.frame_at(try crash.loaded.locate(address)))
  helpers.filter(helper => frames.any(frame => helper.covers(frame, known)))
}

// Returns none for a helper, and for code in no module, whose address means nothing in another run.
fn telling_frame(address: u32, loaded: ModuleTable, helpers: [Helper], known: Symbols) -> Frame? {
  frame = known.frame_at(try loaded.locate(address))
  if is_helper(frame, helpers, known) { none } else { frame }
}

fn telling_frames(
  calls: [u32],
  loaded: ModuleTable,
  helpers: [Helper],
  known: Symbols,
) -> List<Frame> {
  calls.filter_map(address => telling_frame(address, loaded, helpers, known))
}

pub fn of(crash: Dump, helpers: [Helper], known: Symbols) -> Signature {
  claim never panics
  claim terminates

  // Folding never hides the function that faulted.
  claim if crash.fault is not :stack_overflow {
    result.first() == telling_frames(crash.calls, crash.loaded, helpers, known).first()
  }

  // Helpers go first, or one that appears twice would be taken for a recursion.
  stack = telling_frames(crash.calls, crash.loaded, helpers, known)
  var folded = if crash.fault is :stack_overflow {
    recursion.without_repeats(stack)
  } else {
    recursion.without_loops(stack)
  }

  // This has to come after the fold, or a deep recursion would crowd its callers out.
  folded.truncate(max_frames)
  folded
}

// Returns the builds for which a new map could change the dump's signature: those with no map and a
// call that isn't skipped, and those with a map and any call, since a map decides what's skipped.
pub fn builds_relied_on(crash: Dump, helpers: [Helper], known: Symbols) -> List<Build> {
  claim every address in crash.calls {
    if relied_on(address, crash.loaded, helpers, known) is some(build) { result.has(build) }
  }

  // Most calls are in the same module as the one before, so its addresses are passed over once its
  // build has been dealt with.
  var builds = Set<Build>(), start = 0, end = 0
  for depth, address in crash.calls {
    invariant every other in crash.calls {
      if start <= other < end and crash.loaded.locate(other) is some(location) {
        builds.has(location.build)
      }
    }

    invariant every done in crash.calls[..depth] {
      if relied_on(done, crash.loaded, helpers, known) is some(build) { builds.has(build) }
    }

    if start <= address < end { continue }
    location = crash.loaded.locate(address) else continue
    if not known.maps.has(location.build) and is_helper(known.frame_at(location), helpers, known) {
      continue
    }

    builds.add(location.build)
    start = Int(address - location.offset)
    end = start + Int(location.build.size)
  }

  builds.keys()
}

spec fn relied_on(address: u32, loaded: ModuleTable, helpers: [Helper], known: Symbols) -> Build? {
  location = try loaded.locate(address)
  if not known.maps.has(location.build) and is_helper(known.frame_at(location), helpers, known) {
    return none
  }

  location.build
}
