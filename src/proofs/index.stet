// Why the index finds what comparing with every stack would.

part of index

// The best so far is a similar stack, at this distance.
spec fn is_best(stacks: [Signature], wanted: [Frame], best: Int?, best_distance: Int) -> Bool {
  position = best else return best_distance == max_similar
  0 <= position < stacks.size
    and best_distance == between(wanted, stacks[position])
    and best_distance <= max_similar
}

// None of the stacks at these positions is closer than the best so far, or as close and earlier.
spec fn beats(
  stacks: [Signature],
  wanted: [Frame],
  positions: [u32],
  best: Int?,
  best_distance: Int,
) -> Bool {
  every position in positions {
    position < stacks.size
      and if between(wanted, stacks[position]) <= best_distance {
        between(wanted, stacks[position]) == best_distance
          and best is some(found)
          and found <= position
      }
  }
}

// The same, of all the stacks that have a frame from one of these depths.
spec fn beats_holders(
  index: Index,
  stack: [Frame],
  wanted: [FrameNumber],
  depths: [Int],
  best: Int?,
  best_distance: Int,
) -> Bool {
  every depth in depths {
    wanted.get(depth) is some(number)
      and number < index.holders.size
      and beats(index.added, stack, index.holders[number], best, best_distance)
  }
}

// These are different depths in a stack of this size, and together outweigh `max_similar`.
spec fn are_enough(depths: [Int], size: Int) -> Bool {
  depths.all(depth => 0 <= depth < size)
    and are_different(depths)
    and (size == 0 or depths.sum(depth => weight(depth)) > max_similar)
}

spec fn are_different(depths: [Int]) -> Bool {
  every j in 0..depths.size {
    every i in 0..j { depths[i] != depths[j] }
  }
}

proof fn first_frame_outweighs(depths: [Int]) {
  require depths.is_empty() or depths.has(0)
  claim depths.is_empty() or depths.sum(depth => weight(depth)) > max_similar
}

// Every stack is as far from `wanted` by its numbers as it is from `stack` by its frames.
spec fn has_same_distances(index: Index, stack: [Frame], wanted: [FrameNumber]) -> Bool {
  wanted.size == stack.size and every position, other in index.stacks {
    between(wanted, other.frames[..other.size]) == between(stack, index.added[position])
  }
}

proof fn numbering_keeps_distances(index: Index, stack: Signature, wanted: [FrameNumber]) {
  require wanted.size == stack.size
  require every depth, frame in stack { wanted[depth] == (index.numbers.get(frame) else unseen) }
  claim has_same_distances(index, stack, wanted)

  prove every position, other in index.stacks {
    between(wanted, other.frames[..other.size]) == between(stack, index.added[position])
  } by {
    distance.ignores_names(
      wanted,
      other.frames[..other.size],
      stack,
      index.added[position],
      stack.size,
      other.size,
    )
  }
}

// The best among the holders of the rare frames is the best of all.
proof fn rare_frames_suffice(
  index: Index,
  stack: Signature,
  wanted: [FrameNumber],
  rare: [Int],
  best: Int?,
  best_distance: Int,
) {
  require has_same_distances(index, stack, wanted), are_enough(rare, wanted.size)
  require is_best(index.added, stack, best, best_distance)
  require beats_holders(index, stack, wanted, rare, best, best_distance)
  claim if not (stack.is_empty() and index.added.has(stack)) {
    is_nearest(index.added, stack, best)
  }

  if stack.is_empty() {
    // A stack with no frames is similar only to itself.
    prove every other in index.added {
      if other != stack { between(stack, other) > max_similar }
    }
  } else {
    prove every position, other in index.added {
      if between(stack, other) <= best_distance {
        between(stack, other) == best_distance and best is some(found) and found <= position
      }
    } by {
      spec numbered = index.stacks[position]
      similar_has_a_rare_frame(wanted, numbered.frames[..numbered.size], rare)
    }
  }
}

proof fn similar_has_a_rare_frame(wanted: [FrameNumber], other: [FrameNumber], rare: [Int]) {
  require wanted.size > 0, are_enough(rare, wanted.size), between(wanted, other) <= max_similar
  claim any depth in rare { other.has(wanted[depth]) }

  distance.lacking_frames_cost(wanted, other, wanted.size)
  if rare.all(depth => not other.has(wanted[depth])) {
    lacking_adds_up(wanted, other, rare, wanted.size)
  }
}

proof fn lacking_adds_up(a: [FrameNumber], b: [FrameNumber], depths: [Int], count: Int) {
  require 0 <= count <= a.size
  require every depth in depths { 0 <= depth < count and not b.has(a[depth]) }
  require are_different(depths)
  claim depths.sum(depth => weight(depth)) <= distance.lacking(a, b, count)
  decreases count

  if count > 0 {
    if depths.find(count - 1) is some(at) {
      lacking_adds_up(a, b, depths.without(at), count - 1)
    } else {
      lacking_adds_up(a, b, depths, count - 1)
    }
  }
}
