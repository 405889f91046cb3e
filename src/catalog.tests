import ./distance
import ./fixtures { Letter, arrival, frames, generated_frames, module_name }

// Adds a new dump for each stack, and returns their groups.
fn Catalog.add_stacks(edit self, stacks: [Str]) -> List<Int> {
  arrivals = List.filled_by(stacks.size, i => arrival("{@members.size + i}", frames(stacks[i])))
  @add(arrivals)
  arrivals.map(added => Int(@group_of(added.digest) else panic("it was just added")))
}

test "similar stacks share a group, which the commonest of them founds" {
  var catalog = Catalog([])
  expect catalog.add_stacks(["xbcd", "abca", "abcd", "abcd"]) == [1, 0, 0, 0]
  expect catalog.founders == [frames("abcd"), frames("xbcd")]
}

test "a signature stays in its group when a closer group appears" {
  var catalog = Catalog([])
  expect catalog.add_stacks(["abcd"]) == [0]
  expect catalog.add_stacks(["axcd"]) == [0]  // It's 667 from the founder.
  expect catalog.add_stacks(["axcy"]) == [1]  // It's 963 from the founder, but 296 from axcd.
  expect catalog.add_stacks(["axcd", "axcde"]) == [0, 1]
}

test "dumps with no usable frames have a group of their own" {
  var catalog = Catalog([])
  expect catalog.add_stacks(["", "a"]) == [0, 1]
  expect catalog.add_stacks([""]) == [0]
}

test "a dump that's added again changes nothing, and its copies don't make it commoner" {
  var catalog = Catalog([])
  copied = arrival("1", frames("abcz"))
  catalog.add([copied, arrival("1", frames("abcz"), path: "copy"), arrival("2", frames("abcd"))])
  expect catalog.members.values().map(member => member.path) == ["1", "2"]
  expect catalog.founders == [frames("abcd")]

  before = copy catalog
  catalog.add([copied])
  expect catalog == before
}

// Catalogs from before there were marks can be in this state too.
test "a file that changes between two reads lists both dumps, until another add reads it" {
  var catalog = Catalog([])
  first = arrival("1", frames("a"))
  second = arrival("2", frames("a"), path: "1")
  catalog.add([first, second])
  expect catalog.members.map((_, member) => member.is_replaced) == [false, false]

  catalog.add([second])
  expect catalog.members.map((_, member) => member.is_replaced) == [true, false]
}

test "a group is new until more dumps are added" {
  var catalog = Catalog([])
  _ = catalog.add_stacks(["a", "b"])
  expect catalog.first_new_group == 0
  _ = catalog.add_stacks(["a", "c"])
  expect catalog.first_new_group == 2
  _ = catalog.add_stacks(["a"])
  expect catalog.first_new_group == 3
}

test "only the first dumps are searched for helpers" {
  helpers = [Helper { module: module_name("mylog") }]
  var catalog = Catalog(helpers)
  expect catalog.helpers_to_watch() == helpers
  _ = catalog.add_stacks(["a"])
  expect catalog.helpers_to_watch().is_empty()
}

type Letters = List<Letter> where it.size <= 5

test "matches a plain model, in whatever order a batch comes" (batches: List<List<Letters>>) {
  var catalog = Catalog([]), founders = List<Signature>(), decided = Map<Signature, Int>()
  var all = List<Arrival>()
  for batch in batches {
    stacks = batch.map(letters => generated_frames(letters))
    for stack in stacks.sorted_by(one => (-stacks.count(other => other == one), one[..])) {
      if decided.has(stack) { continue }
      distances = founders.map(founder => distance.within(stack, founder, 900) else 901)
      if distances.min() is some(least) and least <= 900 {
        decided[stack] = distances.find(least) else panic("it's in the list")
      } else {
        decided[stack] = founders.size
        founders.push(stack)
      }
    }

    arrivals = List.filled_by(stacks.size, i => arrival("{all.size + i}", stacks[i]))
    catalog.add(arrivals.reversed())
    all.extend(arrivals)
    expect catalog.founders == founders and catalog.members.size == all.size
    for added in all {
      expect catalog.group_of(added.digest) == decided[added.signature]
    }
  }
}
