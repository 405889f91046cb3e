import ./catalog { Catalog }
import ./dump
import ./fixtures { arrival }
import ./signature
import ./symbols { Symbols }

// This is the one test of whether the weights and the limit suit realistic crashes.
test "sorting the samples finds exactly one group for each bug" {
  var sorted = Catalog([]), found = Set<(Int, Int)>(), bugs = Set<Int>()
  for (seed, bug_count) in [(1, 12), (2, 30)] {
    made = List.filled_by(150, number => sample(u32(seed), number, BugCount(bug_count)))
    arrivals = made.map(each => {
      crash = dump.decode(wren.write_dump(each.process))
      arrival("{each.process.crash_id}", signature.of(crash, [], Symbols {}), fault: crash.fault)
    })

    sorted.add(arrivals)
    for i, each in made {
      bugs.add(each.bug)
      found.add((each.bug, sorted.group_of(arrivals[i].digest) else panic("it was just added")))
    }
  }

  expect sorted.members.size == 300 and bugs.size > 20
  expect found.size == bugs.size and sorted.founders.size == bugs.size
}

test "the last bug's functions fit in their library" {
  var rng = random.new(0)
  for function in bug_calls(99_999, :bad_read, edit rng) {
    expect (function.number + 1) * function_size <= library_size
  }
}
