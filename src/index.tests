import random
import ./fixtures { Letter, frames, generated_frames }

type Letters = List<Letter> where 1 <= it.size <= max_frames

fn index_of(stacks: [List<Frame>]) -> Index {
  var index = Index()
  for stack in stacks { index.add(stack) }
  index
}

fn compare_with_all(stacks: [List<Frame>], wanted: [Frame]) -> Int? {
  distances = stacks.map(stack => distance.within(wanted, stack, 10_000) else panic("too far"))
  closest = try distances.min()
  if closest <= max_similar { distances.find(closest) } else { none }
}

test "the closest similar stack wins, and then the earliest" {
  index = index_of(["abxd", "abcx", "abcy", "qbcd"].map(letters => frames(letters)))
  expect index.nearest(frames("abcd")) == 1
  expect index.nearest(frames("abcy")) == 2
  expect index.nearest(frames("zbcd")) is none
  expect index.nearest([]) is none
}

test "finds what comparing with every stack does" (stacks: List<Letters>, wanted: Letters) {
  known = stacks.map(letters => generated_frames(letters))
  expect index_of(known).nearest(generated_frames(wanted))
    == compare_with_all(known, generated_frames(wanted))
}

// Generated stacks are short and few, and seldom land close to the limit.
test "finds the same among long stacks that are a few edits apart" {
  var rng = random.new(each(0..4))
  var known: List<List<Frame>> = [frames("abcdefghijkl")]
  var index = index_of(known), matched = 0
  for _ in 0..150 {
    var stack = copy known[rng.below(known.size)]
    for _ in 0..rng.between(1, 4) {
      at = rng.below(min(stack.size, 6))
      if rng.chance(0.6) { _ = stack.remove(at) }
      stack.insert(at, frames([u8(rng.below(40))])[0])
    }

    stack.truncate(max_frames)
    expected = compare_with_all(known, stack)
    expect index.nearest(stack) == expected
    if expected is not none { matched += 1 }
    index.add(stack)
    known.push(stack)
  }

  expect 30 < matched < 120  // Both answers have to be common for this to test anything.
}

test "a frame that every stack has isn't looked up when rarer ones will do" {
  index = index_of(List.filled_by(100, i => frames(['a', u8(i), u8(i + 100), 'm'])))
  expect index.rare_depths(index.stacks[5].frames[..4]) == [1, 2]
}
