import ./fixtures { Letter, frames, generated_frames }

test "a recursion folds to the stack that has none" {
  expect without_loops(frames(each("xam", "xaam", "xaaaam", "xacbam", "xacbacbam", "xabaacam")))
    == frames("xam")
}

test "a fault partway around a cycle keeps the way there" {
  expect without_loops(frames(each("xbam", "xbacbam", "xbacbacbam"))) == frames("xbam")
}

// The stack is both "wgdm" with w calling itself through d, and "wdm" with d calling itself through
// g and w. It can't land with both, unless those two different stacks land together.
test "a detour through a function that's running further out is folded at that function" {
  expect without_loops(frames(each("wdwgdm", "wdwdwgdm"))) == frames("wdm")
  expect without_loops(frames("wgdm")) == frames("wgdm")
}

test "an overflow keeps its cycle, wherever in it the stack ran out" {
  expect without_repeats(frames(each("cbacbam", "acbacbam", "bacbacbam"))) == frames("cbam")
}

// The fold can't tell the cycle that ran away from one that would have ended. "xwdewm" is both the
// first stack with one call of x, and a runaway cycle of w, e and d that overflowed inside x.
test "an overflow also keeps a cycle that's further out" {
  expect without_repeats(frames(each("xxxwdewm", "xxxwdewdewm", "xwdewm"))) == frames("xdewm")
  expect without_repeats(frames("xxxwm")) == frames("xwm")
}

test "a stack with no recursion is left alone" {
  stack = frames(each("", "a", "dcba"))
  expect without_loops(stack) == stack and without_repeats(stack) == stack
}

test "without_loops matches a walk in from the outermost call" (letters: List<Letter>) {
  stack = generated_frames(letters)
  var path = List<Frame>()
  for frame in reverse stack {
    if path.find(frame) is some(at) { path.truncate(at) }
    path.push(frame)
  }

  expect without_loops(stack) == path.reversed()
}
