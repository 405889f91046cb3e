import ./fixtures { Letter, arrival, generated_frames, module_name }
import ./modules { ModuleName }
import ./signature { Helper }
import ./symbols

type Letters = List<Letter> where it.size <= 5

fn catalog_of(stacks: [List<Letter>]) -> Catalog {
  var sorted = Catalog([Helper { module: module_name("mylog"), code: :offset(16) }])
  for id, stack in stacks { sorted.add([arrival("{id}", generated_frames(stack))]) }
  sorted
}

// A member refers to its signature by position, and `==` would overlook a Map's order.
test "a catalog reads back as it was written, in the same order" (stacks: List<Letters>) {
  sorted = catalog_of(stacks.map(stack => copy stack[..]))
  read_back = decode(encode(sorted))
  expect read_back == sorted
  expect read_back.signatures.keys() == sorted.signatures.keys()
  expect read_back.members.keys() == sorted.members.keys()
}

test "a mark reads back" {
  var sorted = catalog_of([['a']])
  sorted.add([arrival("other", path: "0")])
  expect decode(encode(sorted)).members.map((_, member) => member.is_replaced) == [true, false]
}

// Helpers are saved as text, and one that didn't read back would lose the whole catalog.
test "a helper reads back, whatever its name is made of" (offset: u32?) {
  for byte in 0..256 {
    for size in [1, modules.name_size] {
      module = ModuleName.parse(List.filled(size, u8(byte))) else continue
      helpers = [
        Helper { module, code: if offset is some(at) { :offset(at) } else { :whole_module } },
      ]
      expect decode(encode(Catalog(helpers))).helpers == helpers
    }
  }
}

test "a catalog that is cut short or has a flipped bit is refused" {
  file = encode(catalog_of([['a', 'b'], ['c']]))
  for at in 0..file.size {
    expected: Unusable = if at < heading.size { :not_a_catalog } else { :damaged }
    var flipped = copy file
    flipped[at] ^= 1
    expect decode(flipped) fails problem and problem == expected
    expect decode(file[..at]) fails problem and problem == expected
  }
}

test "a catalog whose checksum is right, but whose contents aren't, is refused" {
  var file = encode(catalog_of([['a']]))
  file.truncate(file.size - 5)
  file.put_le32(crc.crc32(0, file[heading.size..]))
  expect decode(file) fails :damaged
}

// The first release wrote this, from two batches of samples.
const first_release: [u8] = embed "golden/first.catalog"

test "a catalog from the first release still has its groups" {
  sorted = decode(first_release)
  expect sorted.helpers == [Helper { module: module_name("mylog") }]
  expect sorted.founders.size == 2 and sorted.first_new_group == 2
  expect not sorted.members.any((_, member) => member.is_replaced)
  expect sorted.members.values()
      .map(member => (member.path, sorted.signatures.value_at(member.signature_position)))
    == [
      ("a/1-000000.dmp", 1),
      ("a/1-000001.dmp", 0),
      ("a/1-000002.dmp", 0),
      ("a/1-000003.dmp", 0),
      ("b/2-000000.dmp", 0),
      ("b/2-000001.dmp", 1),
      ("b/2-000002.dmp", 0),
    ]
}

test "a catalog from the first release refuses every map, even after more dumps" {
  var sorted = decode(first_release)
  sorted.add([arrival("later")])
  sorted = decode(encode(sorted))
  expect sorted.take_maps(
    symbols.parse("module other 0x1\n"),
    is_replacing: each(false, true),
  ) fails :unmappable(_, :unknown_builds)
}
