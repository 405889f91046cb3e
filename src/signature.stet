// Reduces a dump to its signature: the frames that say what went wrong, starting from the fault.
// Sorting sees nothing else of a dump, so dumps with equal signatures can't be told apart.

part proofs/signature

import ./dump { Dump }
import ./modules { Frame, ModuleName, ModuleTable }
import ./recursion

// Frames further out than this would weigh too little to matter in a comparison.
pub const max_frames = 16

pub type Signature = List<Frame> where it.size <= max_frames

// Code that only reports an error, and so is on top of the stack in crashes of many causes. With no
// offset, it's the whole module.
pub data Helper { module: ModuleName, offset: u32? }

// Written as `mylog` or `app+0x1a40`.
pub Helper is Shown, FromText {
  misfit = "must be MODULE or MODULE+0xOFFSET"

  fn text(self) -> Text {
    if @offset is some(offset) { "{Frame { module: @module, offset }}" } else { "{@module}" }
  }

  fn read(text: Str) -> Helper? {
    (name, rest) = text.cut('+')
    module = try ModuleName.parse(name)
    written = rest else return Helper { module, offset: none }
    digits = try written.strip_prefix("0x")
    Helper { module, offset: try u32.of(try digits.parse_digits(16)) }
  }
}

// The Wren's own modules for reporting errors.
const system_helpers: List<ModuleName> =
  ["libabort", "libassert", "libpanic"].map(name => ModuleName.parse(name) else panic("a bad name"))

fn is_helper(frame: Frame, helpers: [Helper]) -> Bool {
  system_helpers.has(frame.module) or helpers.any(helper => {
    helper.module == frame.module and (helper.offset is none or helper.offset == frame.offset)
  })
}

// Returns none for a helper, and for code in no module, whose address means nothing in another run.
fn telling_frame(address: u32, loaded: ModuleTable, helpers: [Helper]) -> Frame? {
  frame = try loaded.locate(address)
  if is_helper(frame, helpers) { none } else { frame }
}

fn telling_frames(calls: [u32], loaded: ModuleTable, helpers: [Helper]) -> List<Frame> {
  calls.filter_map(address => telling_frame(address, loaded, helpers))
}

pub fn of(crash: Dump, helpers: [Helper]) -> Signature {
  claim never panics
  claim terminates

  // Folding never hides the function that faulted.
  claim if crash.fault is not :stack_overflow {
    result.first() == telling_frames(crash.calls, crash.loaded, helpers).first()
  }

  // Helpers go first, or one that appears twice would be taken for a recursion.
  stack = telling_frames(crash.calls, crash.loaded, helpers)
  var folded = if crash.fault is :stack_overflow {
    recursion.without_repeats(stack)
  } else {
    recursion.without_loops(stack)
  }

  // This has to come after the fold, or a deep recursion would crowd its callers out.
  folded.truncate(max_frames)
  folded
}
