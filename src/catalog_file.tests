import sha256
import ./catalog { Arrival }
import ./fixtures { Letter, generated_frames, module_name }
import ./signature { Helper }

type Letters = List<Letter> where it.size <= 5

fn catalog_of(stacks: [List<Letter>]) -> Catalog {
  var sorted = Catalog([Helper { module: module_name("mylog"), offset: 16 }])
  for id, stack in stacks {
    digest = sha256.sha256("{id}")
    sorted.add([
      Arrival { digest, path: "{id}", fault: :abort, signature: generated_frames(stack) },
    ])
  }

  sorted
}

// A member refers to its signature by position, and `==` would overlook a Map's order.
test "a catalog reads back as it was written, in the same order" (stacks: List<Letters>) {
  sorted = catalog_of(stacks.map(stack => copy stack[..]))
  read_back = decode(encode(sorted))
  expect read_back == sorted
  expect read_back.stacks.keys() == sorted.stacks.keys()
  expect read_back.members.keys() == sorted.members.keys()
}

test "a catalog that is cut short or has a flipped bit is refused" {
  file = encode(catalog_of([['a', 'b'], ['c']]))
  for at in 0..file.size {
    expected: Unusable = if at < heading.size { :not_a_catalog } else { :damaged }
    var flipped = copy file
    flipped[at] ^= 1
    expect decode(flipped) fails problem and problem == expected
    expect decode(file[..at]) fails problem and problem == expected
  }
}
