import sha256
import ./catalog { Arrival }
import ./fixtures { frames }
import ./modules { ModuleTable }

// Each dump is a path and a stack.
fn add(edit sorted: Catalog, dumps: [(Str, Str)]) {
  sorted.add(dumps.map(((path, stack)) => {
    Arrival { digest: sha256.sha256(path), path, fault: :bad_read, signature: frames(stack) }
  }))
}

fn two_batches() -> Catalog {
  var sorted = Catalog([])
  add(edit sorted, [("1", "x"), ("2", "abcd"), ("3", "y")])
  add(edit sorted, [("4", "y"), ("5", "abcefg"), ("6", "abcefg"), ("7", "")])
  sorted
}

test "groups are ranked by size, with a typical dump each and the new ones flagged" {
  expect ranking(two_batches(), none) == """
    7 dumps in 4 groups, 1 new

    1. G1  3 dumps (42.9%)
       typical: 5 (bad read)
       stack:   app+0x61 < app+0x62 < app+0x63 < app+0x65 < app+0x66 < ...

    2. G3  2 dumps (28.6%)
       typical: 3 (bad read)
       stack:   app+0x79

    3. G2  1 dump (14.3%)
       typical: 1 (bad read)
       stack:   app+0x78

    4. G4  1 dump (14.3%)  NEW
       typical: 7 (bad read)
       stack:   no usable frames

    """
}

test "a short list still has every new group" {
  expect ranking(two_batches(), 1).lines().filter(line => line.contains(". G"))
    == ["1. G1  3 dumps (42.9%)", "4. G4  1 dump (14.3%)  NEW"]
}

test "an empty catalog has only a heading" {
  expect ranking(Catalog([]), none) == "0 dumps in 0 groups, 0 new\n"
}

test "a group's members are listed in the order that they were added" {
  expect members(two_batches(), GroupName { group: 0 }) == "2\n5\n6\n"
}

test "a path can't add lines or escape codes to the output" {
  var sorted = Catalog([])
  add(edit sorted, [("a\nb\u{1b}[2J", "x")])
  expect members(sorted, GroupName { group: 0 }).lines().size == 1
  expect not ranking(sorted, none).contains("\u{1b}")
}

test "a group's name reads back, and nothing else is one" {
  expect GroupName.read("G12") is some(name) and name.group == 11 and "{name}" == "G12"
  expect GroupName.read(each("", "G", "G0", "12", "G-1", "G99999999999999999999")) is none
}

test "a dump's details say what's missing from it" {
  loaded = ModuleTable.of([]) else panic("nothing overlaps")
  crash = Dump {
    fault: :bad_instruction,
    program_counter: 4,
    loaded,
    calls: [16],
    is_stack_broken: true,
  }

  expect details(crash, sha256.sha256(""), Catalog([])) == """
    fault:     bad instruction at an address in no module
    group:     not in the catalog
    signature: no usable frames
    modules:
    calls:
      0x00000010  an address in no module
      (the rest of the stack is broken)

    """
}
