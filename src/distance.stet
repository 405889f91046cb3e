// Compares two stacks by an edit distance in which the frames nearest the fault weigh most.

import ./signature { max_frames }

// Each frame weighs two thirds of the one before it.
pub const weights: [Int; max_frames] = [
  1000, 667, 444, 296, 198, 132, 88, 59, 39, 26, 17, 12, 8, 5, 3, 2,
]

// Two stacks are similar up to this distance. It's less than the first frame's weight, so crashes
// in different functions stay apart. It's more than all the weights from the fourth on, so one bug
// stays together however the program came to its last three calls.
pub const max_similar = 900

// Returns the cheapest way to turn one stack into the other, or none if it costs more than `limit`.
// Adding or dropping a frame costs its weight, and replacing one costs the greater of the two.
pub fn within<T: Equal>(a: [T], b: [T], limit: Int) -> Int? {
  require a.size <= max_frames, b.size <= max_frames

  // costs[j] is the distance from the part of a that's done to b[..j].
  var costs = [0; max_frames + 1]
  for j in 0..b.size { costs[j + 1] = costs[j] + weights[j] }

  for i in 0..a.size {
    var diagonal = costs[0]
    costs[0] += weights[i]
    var cheapest = costs[0]
    for j in 0..b.size {
      replaced = diagonal + if a[i] == b[j] { 0 } else { weights[min(i, j)] }
      diagonal = costs[j + 1]
      costs[j + 1] = min(replaced, min(diagonal + weights[i], costs[j] + weights[j]))
      cheapest = min(cheapest, costs[j + 1])
    }

    // Costs never fall from one row to the next, so most pairs are ruled out by their first rows.
    if cheapest > limit { return none }
  }

  if costs[b.size] <= limit { costs[b.size] } else { none }
}
