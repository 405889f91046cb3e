// Folds recursion out of a stack. Every stack here starts at the fault and ends at the outermost
// call.
//
// Collapsing repeated runs, which is the obvious way, gives answers that depend on where a run is
// taken to start. Neither fold here looks for runs.

import ./modules { Frame }

// Erases all that happened between a function's outermost call and its innermost. That leaves the
// stack as it would be had the function never called itself, directly or through others.
pub fn without_loops(stack: [Frame]) -> List<Frame> {
  claim result == loop_free(stack)

  var innermost = Map<Frame, Int>()
  for at, frame in stack {
    invariant every seen: Frame { innermost.get(seen) == stack[..at].find(seen) }

    if not innermost.has(frame) { innermost[frame] = at }
  }

  var path = List<Frame>(), end = stack.size
  while end > 0 {
    invariant 0 <= end <= stack.size
    invariant loop_free(stack) == loop_free(stack[..end]) + path.reversed()

    frame = stack[end - 1]
    path.push(frame)
    end = innermost[frame]
  }

  path.reverse()
  path
}

// Keeps just the outermost call of each function. A stack can overflow anywhere in a cycle, and
// this keeps the whole cycle, in the same order wherever it was cut off.
pub fn without_repeats(stack: [Frame]) -> List<Frame> {
  claim result == repeat_free(stack)

  var seen = Set<Frame>(), path = List<Frame>()
  for at, frame in reverse stack {
    invariant every each: Frame { seen.has(each) == stack[at..].has(each) }
    invariant path.reversed() == repeat_free(stack[at..])

    if not seen.has(frame) {
      seen.add(frame)
      path.push(frame)
    }
  }

  path.reverse()
  path
}

pub spec fn loop_free(stack: [Frame]) -> [Frame] {
  claim result.first() == stack.first()

  outermost = stack.last() else return []
  loop_free(stack[..stack.find(outermost) else 0]) + [outermost]
}

pub spec fn repeat_free(stack: [Frame]) -> [Frame] {
  innermost = stack.first() else return []
  if stack[1..].has(innermost) {
    repeat_free(stack[1..])
  } else {
    [innermost] + repeat_free(stack[1..])
  }
}

// Going once more around any cycle of calls, anywhere in the stack, changes nothing.
pub proof fn loop_free_ignores_depth(inner: [Frame], cycle: [Frame], outer: [Frame]) {
  claim loop_free(inner + cycle + cycle + outer) == loop_free(inner + cycle + outer)
  decreases outer.size

  if outer.last() is some(outermost) {
    if not (inner + cycle).has(outermost) {
      loop_free_ignores_depth(inner, cycle, outer[..outer.find(outermost) else 0])
    }
  }
}

// A function that calls itself by way of `detour` leaves the same stack as one that never did,
// unless the detour passes through a function that's also running further out.
pub proof fn loop_free_ignores_detour(
  inner: [Frame],
  function: Frame,
  detour: [Frame],
  outer: [Frame],
) {
  require every frame in detour { frame == function or not outer.has(frame) }
  claim loop_free(inner + [function] + detour + [function] + outer)
    == loop_free(inner + [function] + outer)
  decreases outer.size

  if outer.last() is some(outermost) {
    if not (inner + [function]).has(outermost) {
      loop_free_ignores_detour(inner, function, detour, outer[..outer.find(outermost) else 0])
    }
  }
}

// Calling again any functions that are already running changes nothing. That covers part of a cycle
// as well as a whole one.
pub proof fn repeat_free_ignores_depth(inner: [Frame], again: [Frame], outer: [Frame]) {
  require every frame in again { outer.has(frame) }
  claim repeat_free(inner + again + outer) == repeat_free(inner + outer)
  decreases inner.size + again.size

  if inner.size > 0 {
    repeat_free_ignores_depth(inner[1..], again, outer)
  } else if again.size > 0 {
    repeat_free_ignores_depth(inner, again[1..], outer)
  }
}

// Neither fold takes anything from a stack that has no recursion.
pub proof fn folds_only_recursion(stack: [Frame]) {
  require has_no_repeats(stack)
  claim loop_free(stack) == stack and repeat_free(stack) == stack
  decreases stack.size

  if stack.size > 0 {
    folds_only_recursion(stack[..stack.size - 1])
    folds_only_recursion(stack[1..])
  }
}

pub spec fn has_no_repeats(stack: [Frame]) -> Bool {
  every j in 0..stack.size {
    every i in 0..j { stack[i] != stack[j] }
  }
}
