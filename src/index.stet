// Finds the most similar of many stacks without comparing them all.
//
// Each frame of a stack that another stack lacks adds at least its weight to their distance. So of
// any frames that together weigh more than `max_similar`, a similar stack has to have one. A search
// takes the rarest frames until they weigh that much, and compares only the stacks that have them.

part proofs/index

import ./distance { between, is_nearest, max_similar, weight, weights }
import ./modules { Frame }
import ./signature { Signature, max_frames }

// Frames are numbered as they're first seen, since numbers are quicker to compare.
type FrameNumber = u32

type Numbered { frames: [FrameNumber; max_frames] = [0; max_frames], size: Size = 0 }
  where size <= max_frames

// Stands for any frame that no stack in the index has.
const unseen: FrameNumber = 0

// A stack is known by its position, in the order that they were added.
pub type Index {
  numbers: Map<Frame, FrameNumber> = Map(),
  holders: List<List<u32>> = [[]],  // For each frame's number, the stacks that have that frame.
  stacks: List<Numbered> = [],
  pub readonly added: ProofOnly<List<Signature>> = proof_only([]),
}
  claim is_numbering(@numbers, @holders.size)
  claim @stacks.size == @added.size
  claim every position, stack in @stacks { spells(@numbers, stack, @added[position]) }
  claim every position, stack in @stacks { is_listed(@holders, stack, stack.size, position) }

// Each frame has a number of its own, which isn't `unseen`.
spec fn is_numbering(numbers: Map<Frame, FrameNumber>, next: Int) -> Bool {
  next == numbers.size + 1 and every i in 0..numbers.size { numbers.value_at(i) == i + 1 }
}

spec fn spells(numbers: Map<Frame, FrameNumber>, numbered: Numbered, stack: [Frame]) -> Bool {
  numbered.size == stack.size
    and every depth, frame in stack { numbers.get(frame) == numbered.frames[depth] }
}

// The stack at this position is among the holders of each of its first `count` frames.
spec fn is_listed(holders: [List<u32>], stack: Numbered, count: Int, position: Int) -> Bool {
  count <= max_frames and every depth in 0..count {
    stack.frames[depth] < holders.size
      and any holder in holders[stack.frames[depth]] { holder == position }
  }
}

pub fn Index.new() -> Index {
  claim result.added.is_empty()

  Index {}
}

pub fn Index.size(self) -> Size { @stacks.size }

pub fn Index.add(edit self, stack: Signature) {
  claim @size() == old @size() + 1
  claim @added == old @added + [stack]

  var numbered = Numbered { size: stack.size }
  for depth, frame in stack {
    invariant every k in 0..depth { @numbers.get(stack[k]) == numbered.frames[k] }
    invariant is_listed(@holders, numbered, depth, @stacks.size)

    number = @numbers.get_or_insert(frame, FrameNumber(@holders.size))
    numbered.frames[depth] = number
    if number == @holders.size { @holders.push([]) }
    @holders[number].push(u32(@stacks.size))
  }

  @stacks.push(numbered)
  @added = proof_only(@added + [stack])
}

// Returns the position of the closest similar stack, and the earliest of them if there's a tie. An
// empty stack has no frames to look up, so it finds nothing.
pub fn Index.nearest(self, stack: Signature) -> Size? {
  claim if result is some(position) { position < @size() }
  claim if not (stack.is_empty() and @added.has(stack)) { is_nearest(@added, stack, result) }

  var numbers = [unseen; max_frames]
  for depth, frame in stack { numbers[depth] = @numbers.get(frame) else unseen }

  wanted = numbers[..stack.size]
  proof numbering_keeps_distances(self, stack, wanted)

  var best: Size? = none, best_distance = max_similar
  rare = @rare_depths(wanted)
  for step, depth in rare {
    // The best so far is similar, and no stack that has been looked at is better.
    invariant is_best(@added, stack, best, best_distance)

    for at, position in @holders[wanted[depth]] {
      invariant beats_holders(self, stack, wanted, rare[..step], best, best_distance)
      invariant beats(@added, stack, @holders[wanted[depth]][..at], best, best_distance)

      other = @stacks[position]
      if lacks_too_much(other, wanted, best_distance) { continue }
      found = distance.within(wanted, other.frames[..other.size], best_distance) else continue
      if found < best_distance or position < (best else @stacks.size) {
        best = Size(position)
        best_distance = found
      }
    }
  }

  proof rare_frames_suffice(self, stack, wanted, rare, best, best_distance)
  best
}

// Returns true if the wanted frames that `other` lacks already weigh more than the limit. That
// rules out most candidates, for a few vector comparisons in place of a table of edits.
simd fn lacks_too_much(other: Numbered, wanted: [FrameNumber], limit: Int) -> Bool {
  claim if result { between(wanted, other.frames[..other.size]) > limit }

  var lacking = 0
  for depth, number in wanted {
    invariant lacking <= distance.lacking(wanted, other.frames[..other.size], depth)

    var matches: u32 = 0
    for k in 0..max_frames {
      invariant if matches == 0 {
        every l in 0..k { other.frames[l] != number }
      }

      matches |= u32(other.frames[k] == number)
    }

    lacking += if matches == 0 { weights[depth] } else { 0 }
    proof distance.lacking_frames_cost(wanted, other.frames[..other.size], depth + 1)
    if lacking > limit { return true }
  }

  false
}

// Returns the depths of the rarest frames, as many as it takes to outweigh `max_similar`. The first
// frame does that by itself, so there are always enough.
fn Index.rare_depths(self, wanted: [FrameNumber]) -> List<Int> {
  claim are_enough(result, wanted.size)

  var depths = List.filled_by(wanted.size, depth => depth)

  // A light frame does little to fill the quota, so it has to be that much rarer to be worth
  // taking.
  depths.sort_by(depth => F64(@holders[wanted[depth]].size) / F64(weights[depth]))

  proof first_frame_outweighs(depths)
  var count = 0, total = 0
  while count < depths.size and total <= max_similar {
    total += weights[depths[count]]
    count += 1
  }

  depths.truncate(count)
  depths
}
