import ./fixtures { Letter }

type Short = List<Letter> where it.size <= 6
type Long = List<Letter> where it.size <= max_frames

fn cost(a: Str, b: Str) -> Int? { within(a.bytes, b.bytes, 10_000) }

// Tries every way to edit the rest of a, from depth i, into the rest of b, from depth j.
fn plain_distance(a: [Letter], b: [Letter], i: Int, j: Int) -> Int {
  var ways = List<Int>()
  if i < a.size { ways.push(weights[i] + plain_distance(a, b, i + 1, j)) }
  if j < b.size { ways.push(weights[j] + plain_distance(a, b, i, j + 1)) }
  if i < a.size and j < b.size {
    cost = if a[i] == b[j] { 0 } else { max(weights[i], weights[j]) }
    ways.push(cost + plain_distance(a, b, i + 1, j + 1))
  }

  ways.min() else 0
}

test "the same change costs more the nearer it is to the fault" {
  expect cost("abcd", "abcd") == 0
  expect cost("abcd", "abcx") == 296
  expect cost("abcd", "abxd") == 444
  expect cost("abcd", "axcd") == 667
  expect cost("abcd", "xbcd") == 1000
}

test "an extra frame costs once, though it shifts all the others" {
  expect cost("abcdef", "abxcdef") == 444
  expect cost("", "ab") == 1667
}

test "matches trying every edit" (a: Short, b: Short, limit: u16) {
  expected = plain_distance(a, b, 0, 0)
  expect within(a, b, expected) == expected
  expect within(a, b, expected - 1) is none
  expect (within(a, b, limit) is not none) == (expected <= limit)
}

test "the order of the two stacks doesn't matter" (a: Long, b: Long) {
  expect within(a, b, 10_000) == within(b, a, 10_000)
}

test "crashes in different functions are never similar" (a: Long, b: Long) {
  if a.first() != b.first() { expect within(a, b, max_similar) is none }
}

test "stacks that share their first three frames are similar, even if nothing else matches" {
  expect within("abcdefghijklmnop".bytes, "abcDEFGHIJKLMNOP".bytes, max_similar) == 885
  expect within("abcdefghijklmnop".bytes, "abc".bytes, max_similar) == 885
  expect within("abcdefghijklmnop".bytes, "abCDEFGHIJKLMNOP".bytes, max_similar) is none
}
