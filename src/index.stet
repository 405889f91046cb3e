// Finds the most similar of many stacks without comparing them all.
//
// Each frame of a stack that another stack lacks adds at least its weight to their distance. So of
// any frames that together weigh more than `max_similar`, a similar stack has to have one. A search
// takes the rarest frames until they weigh that much, and compares only the stacks that have them.

import ./distance { max_similar, weights }
import ./modules { Frame }
import ./signature { Signature, max_frames }

// Frames are numbered as they're first seen, since numbers are quicker to compare.
type FrameNumber = u32

type Numbered { frames: [FrameNumber; max_frames] = [0; max_frames], size: Size = 0 }
  where size <= max_frames

// Stands for any frame that no stack in the index has.
const unseen: FrameNumber = 0

// A stack is known by its position, in the order that they were added.
pub type Index {
  numbers: Map<Frame, FrameNumber> = Map(),
  holders: List<List<u32>> = [[]],  // For each frame's number, the stacks that have that frame.
  stacks: List<Numbered> = [],
}

pub fn Index.new() -> Index { Index {} }

pub fn Index.size(self) -> Size { @stacks.size }

pub fn Index.add(edit self, stack: Signature) {
  claim @size() == old @size() + 1

  var numbered = Numbered { size: stack.size }
  for depth, frame in stack {
    number = @numbers.get_or_insert(frame, FrameNumber(@holders.size))
    numbered.frames[depth] = number
    if number == @holders.size { @holders.push([]) }
    @holders[number].push(u32(@stacks.size))
  }

  @stacks.push(numbered)
}

// Returns the position of the closest similar stack, and the earliest of them if there's a tie. An
// empty stack has no frames to look up, so it finds nothing.
pub fn Index.nearest(self, stack: Signature) -> Size? {
  claim if result is some(position) { position < @size() }

  var numbers = [unseen; max_frames]
  for depth, frame in stack { numbers[depth] = @numbers.get(frame) else unseen }
  wanted = numbers[..stack.size]

  var best: Size? = none, best_distance = max_similar
  for depth in @rare_depths(wanted) {
    for position in @holders[wanted[depth]] {
      other = @stacks[position]
      if lacks_too_much(other, wanted, best_distance) { continue }
      found = distance.within(wanted, other.frames[..other.size], best_distance) else continue
      if found < best_distance or position < (best else @stacks.size) {
        best = Size(position)
        best_distance = found
      }
    }
  }

  best
}

// Returns true if the wanted frames that `other` lacks already weigh more than the limit. That
// rules out most candidates, for a few vector comparisons in place of a table of edits.
simd fn lacks_too_much(other: Numbered, wanted: [FrameNumber], limit: Int) -> Bool {
  var lacking = 0
  for depth, number in wanted {
    var matches: u32 = 0
    for k in 0..max_frames { matches |= u32(other.frames[k] == number) }
    lacking += if matches == 0 { weights[depth] } else { 0 }
    if lacking > limit { return true }
  }

  false
}

// Returns the depths of the rarest frames, as many as it takes to outweigh `max_similar`. The first
// frame does that by itself, so there are always enough.
fn Index.rare_depths(self, wanted: [FrameNumber]) -> List<Int> {
  var depths = List.filled_by(wanted.size, depth => depth)

  // A light frame does little to fill the quota, so it has to be that much rarer to be worth
  // taking.
  depths.sort_by(depth => F64(@holders[wanted[depth]].size) / F64(weights[depth]))

  var count = 0, weight = 0
  while count < depths.size and weight <= max_similar {
    weight += weights[depths[count]]
    count += 1
  }

  depths.truncate(count)
  depths
}
