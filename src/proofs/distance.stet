// What follows from the edit distance and its weights.

part of distance

// Crashes in different functions are never similar.
pub proof fn other_faults_are_far<T: Exact>(a: [T], b: [T]) {
  require a.first() != b.first()
  claim between(a, b) > max_similar

  first_edit_is_dear(a, b, a.size, b.size)
}

// Stacks with the same first three frames are always similar.
pub proof fn same_top_is_similar<T: Exact>(a: [T], b: [T]) {
  require a.size <= max_frames, b.size <= max_frames, a.first_items(3) == b.first_items(3)
  claim between(a, b) <= max_similar

  spec same = min(a.size, 3)
  at_most_the_rest(a, b, same, a.size, b.size)
  prove every n in 0..max_frames + 1 { weight_of(3, n) <= max_similar }
}

pub proof fn same_stack_is_nearest<T: Exact>(a: [T]) {
  claim between(a, a) == 0

  at_most_the_rest(a, a, a.size, a.size, a.size)
}

proof fn first_edit_is_dear<T: Exact>(a: [T], b: [T], i: Int, j: Int) {
  require a.first() != b.first(), 0 <= i <= a.size, 0 <= j <= b.size
  claim i + j == 0 or edit_cost(a, b, i, j) >= weight(0)
  decreases i + j

  if i > 0 { first_edit_is_dear(a, b, i - 1, j) }
  if j > 0 { first_edit_is_dear(a, b, i, j - 1) }
  if i > 0 and j > 0 { first_edit_is_dear(a, b, i - 1, j - 1) }
}

// Stacks that start with the `same` frames differ by at most the weight of the others.
proof fn at_most_the_rest<T: Exact>(a: [T], b: [T], same: Int, i: Int, j: Int) {
  require 0 <= same <= a.size, same <= b.size, a[..same] == b[..same]
  require 0 <= i <= a.size, 0 <= j <= b.size, i == j or same <= min(i, j)
  claim edit_cost(a, b, i, j) <= weight_of(same, max(i, j))
  decreases i + j

  if i > j {
    at_most_the_rest(a, b, same, i - 1, j)
  } else if j > i {
    at_most_the_rest(a, b, same, i, j - 1)
  } else if i > 0 {
    at_most_the_rest(a, b, same, i - 1, j - 1)
  }
}

spec fn weight_of(from: Int, to: Int) -> Int {
  decreases to - from

  if to <= from { 0 } else { weight_of(from, to - 1) + weight(to - 1) }
}

// No cost in a later row of the table is below the `least` of this one.
proof fn costs_never_fall<T: Exact>(a: [T], b: [T], row: Int, least: Int, i: Int, j: Int) {
  require 0 <= row <= i <= a.size, 0 <= j <= b.size
  require every k in 0..b.size + 1 { least <= edit_cost(a, b, row, k) }
  claim least <= edit_cost(a, b, i, j)
  decreases i + j

  if i > row {
    costs_never_fall(a, b, row, least, i - 1, j)
    if j > 0 {
      costs_never_fall(a, b, row, least, i, j - 1)
      costs_never_fall(a, b, row, least, i - 1, j - 1)
    }
  }
}

// The weight of the frames in a[..count] that b lacks.
pub spec fn lacking<T: Exact>(a: [T], b: [T], count: Int) -> Int {
  require 0 <= count <= a.size

  range_list(0, count).sum(depth => if b.has(a[depth]) { 0 } else { weight(depth) })
}

// Each frame that the other stack lacks adds at least its weight to their distance.
pub proof fn lacking_frames_cost<T: Exact>(a: [T], b: [T], count: Int) {
  require 0 <= count <= a.size
  claim lacking(a, b, count) <= between(a, b)

  lacking_within_cost(a, b, a.size, b.size)
}

proof fn lacking_within_cost<T: Exact>(a: [T], b: [T], i: Int, j: Int) {
  require 0 <= i <= a.size, 0 <= j <= b.size
  claim lacking(a, b, i) <= edit_cost(a, b, i, j)
  decreases i + j

  if i > 0 { lacking_within_cost(a, b, i - 1, j) }
  if j > 0 { lacking_within_cost(a, b, i, j - 1) }
  if i > 0 and j > 0 { lacking_within_cost(a, b, i - 1, j - 1) }
}

// The distance depends only on which frames of one stack equal which of the other.
pub proof fn ignores_names<T: Exact, U: Exact>(a: [T], b: [T], c: [U], d: [U], i: Int, j: Int) {
  require a.size == c.size, b.size == d.size, 0 <= i <= a.size, 0 <= j <= b.size
  require every k in 0..a.size {
    every l in 0..b.size { (a[k] == b[l]) == (c[k] == d[l]) }
  }

  claim edit_cost(a, b, i, j) == edit_cost(c, d, i, j)
  decreases i + j

  if i > 0 { ignores_names(a, b, c, d, i - 1, j) }
  if j > 0 { ignores_names(a, b, c, d, i, j - 1) }
  if i > 0 and j > 0 { ignores_names(a, b, c, d, i - 1, j - 1) }
}
