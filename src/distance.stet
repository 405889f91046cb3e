// Compares two stacks by an edit distance in which the frames nearest the fault weigh most.

part proofs/distance

import ./modules { Frame }
import ./signature { Signature, max_frames }

// Each frame weighs two thirds of the one before it.
pub const weights: [Int; max_frames] = [
  1000, 667, 444, 296, 198, 132, 88, 59, 39, 26, 17, 12, 8, 5, 3, 2,
]

// Two stacks are similar up to this distance. It's less than the first frame's weight, so crashes
// in different functions stay apart. It's more than all the weights from the fourth on, so one bug
// stays together however the program came to its last three calls.
pub const max_similar = 900

// The cost of the cheapest way to turn one stack into the other.
pub spec fn between<T: Exact>(a: [T], b: [T]) -> Int { edit_cost(a, b, a.size, b.size) }

// The same for a[..i] and b[..j]. Adding or dropping a frame costs its weight, and replacing one
// costs the greater of the two.
spec fn edit_cost<T: Exact>(a: [T], b: [T], i: Int, j: Int) -> Int {
  require 0 <= i <= a.size, 0 <= j <= b.size
  claim result >= 0
  decreases i + j

  if i == 0 and j == 0 { return 0 }
  if i == 0 { return edit_cost(a, b, i, j - 1) + weight(j - 1) }
  if j == 0 { return edit_cost(a, b, i - 1, j) + weight(i - 1) }

  dropped = edit_cost(a, b, i - 1, j) + weight(i - 1)
  added = edit_cost(a, b, i, j - 1) + weight(j - 1)
  change = if a[i - 1] == b[j - 1] { 0 } else { max(weight(i - 1), weight(j - 1)) }
  min(edit_cost(a, b, i - 1, j - 1) + change, min(dropped, added))
}

pub spec fn weight(depth: Int) -> Int {
  claim result >= 0

  if 0 <= depth < max_frames { weights[depth] } else { 0 }
}

// `chosen` is what comparing `wanted` with every stack gives: the position of the closest similar
// one, the earliest if there's a tie, or none if none is similar.
pub spec fn is_nearest(stacks: [Signature], wanted: [Frame], chosen: Int?) -> Bool {
  position = chosen else return every stack in stacks { between(wanted, stack) > max_similar }
  if not (0 <= position < stacks.size) { return false }

  least = between(wanted, stacks[position])
  least <= max_similar and every other, stack in stacks {
    least < between(wanted, stack) or (least == between(wanted, stack) and position <= other)
  }
}

// Returns the distance between two stacks, or none if it's more than `limit`.
pub fn within<T: Equal>(a: [T], b: [T], limit: Int) -> Int? {
  require a.size <= max_frames, b.size <= max_frames
  claim (result is none) == (between(a, b) > limit)
  claim if result is some(found) { found == between(a, b) }

  // costs[j] is the distance from the part of a that's done to b[..j].
  var costs = [0; max_frames + 1]
  for j in 0..b.size { costs[j + 1] = costs[j] + weights[j] }

  for i in 0..a.size {
    invariant every k in 0..b.size + 1 { costs[k] == edit_cost(a, b, i, k) }

    var diagonal = costs[0]
    costs[0] += weights[i]
    var cheapest = costs[0]
    for j in 0..b.size {
      invariant diagonal == edit_cost(a, b, i, j)
      invariant every k in 0..j + 1 { costs[k] == edit_cost(a, b, i + 1, k) }
      invariant every k in 0..j + 1 { cheapest <= edit_cost(a, b, i + 1, k) }

      replaced = diagonal + if a[i] == b[j] { 0 } else { weights[min(i, j)] }
      diagonal = costs[j + 1]
      costs[j + 1] = min(replaced, min(diagonal + weights[i], costs[j] + weights[j]))
      cheapest = min(cheapest, costs[j + 1])
    }

    // Costs never fall from one row to the next, so most pairs are ruled out by their first rows.
    proof costs_never_fall(a, b, i + 1, cheapest, a.size, b.size)
    if cheapest > limit { return none }
  }

  if costs[b.size] <= limit { costs[b.size] } else { none }
}
