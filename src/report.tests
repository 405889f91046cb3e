import printf
import ./catalog { Arrival }
import ./fixtures { Letter, arrival, digest_of, frames, generated_frames }
import ./modules { ModuleTable }

// Each dump is a path and a stack.
fn add(edit sorted: Catalog, dumps: [(Str, Str)]) {
  sorted.add(dumps.map(((path, stack)) => arrival(path, frames(stack))))
}

fn two_batches() -> Catalog {
  var sorted = Catalog([])
  add(edit sorted, [("1", "x"), ("2", "abcd"), ("3", "y")])
  add(edit sorted, [("4", "y"), ("5", "abcefg"), ("6", "abcefg"), ("7", "")])
  sorted
}

test "groups are ranked by size, with a typical dump each and the new ones flagged" {
  expect ranking(two_batches(), none) == """
    7 dumps in 4 groups, 1 new

    1. G1  3 dumps (42.9%)
       typical: 5 (bad read)
       stack:   app+0x61 < app+0x62 < app+0x63 < app+0x65 < app+0x66 < ...

    2. G3  2 dumps (28.6%)
       typical: 3 (bad read)
       stack:   app+0x79

    3. G2  1 dump (14.3%)
       typical: 1 (bad read)
       stack:   app+0x78

    4. G4  1 dump (14.3%)  NEW
       typical: 7 (bad read)
       stack:   no usable frames

    """
}

type Letters = List<Letter> where it.size <= 4
type Top = Size where it <= 4

// The claims stop at `ranked`, so this checks what's printed of it, against what `members` lists.
test "the printed ranking agrees with the lists of members" (
  batches: List<List<Letters>>,
  top: Top?,
  since: Top?,
) {
  var sorted = Catalog([]), stacks = List<List<Frame>>(), old_groups = 0
  for batch in batches {
    if not batch.is_empty() { old_groups = sorted.founders.size }
    var arrivals = List<Arrival>()
    for letters in batch {
      stack = generated_frames(letters)
      arrivals.push(arrival("{stacks.size}", stack, fault: :abort))
      stacks.push(stack)
    }

    sorted.add(arrivals)
  }

  // The command refuses a group that doesn't exist.
  var last_seen: GroupName? = none
  if since is some(group) and group < sorted.founders.size {
    last_seen = GroupName { group }
    old_groups = group + 1
  }

  // A dump's path is its position in `stacks`.
  lists = List.filled_by(sorted.founders.size, group => {
    members(sorted, GroupName { group }).lines().map(path => path.to_int() else panic("a number"))
  })

  expect lists.join([]).sorted() == List.filled_by(stacks.size, id => id)

  heading = "{stacks.size.with_noun("dump", "dumps")} in {lists.size.with_noun("group", "groups")}"
  var expected: List<Text> = ["{heading}, {lists.size - old_groups} new"]
  for rank, group in List.filled_by(lists.size, i => i).sorted_by(i => -lists[i].size) {
    if top is some(most) and rank >= most and group < old_groups { continue }
    count = lists[group].size
    share = (F64(100 * count) / F64(stacks.size)).to_fixed(1)
    flag = if group < old_groups { "" } else { "  NEW" }
    commonest_first = lists[group].sorted_by(id => -stacks.count(stack => stack == stacks[id]))
    expected.push("{rank + 1}. G{group + 1}  {count.with_noun("dump", "dumps")} ({share}%){flag}")
    expected.push("   typical: {commonest_first[0]} (abort)")
  }

  printed = ranking(sorted, top.map(most => Size(most)), last_seen)
  expect printed.lines().filter(line => line != "" and not line.contains("stack:")).join("\n")
    == expected.join("\n")
}

// There are few crashes and few paths, so that dumps often move and take each other's names. The
// first five are in one group.
const crash_stacks: List<Text> = ["abcd", "abcd", "abce", "abce", "abcf", "x"]
type CrashId = Size where it < 6
data Sighting { crash: CrashId, path: Letter }

test "paths, marks and typical dumps match a plain model" (batches: List<List<Sighting>>) {
  var sorted = Catalog([]), paths = Map<CrashId, Letter>(), replaced = Set<CrashId>()
  for batch in batches {
    sorted.add(batch.map(seen => {
      arrival("{seen.crash}", frames(crash_stacks[seen.crash]), "{Char(seen.path)}", :abort)
    }))

    for seen in batch { _ = paths.get_or_insert(seen.crash, seen.path) }
    for crash in paths.keys() {
      found_at = batch.filter(seen => seen.crash == crash).map(seen => seen.path)
      if found_at.first() is some(first) {
        if not found_at.has(paths[crash]) { paths[crash] = first }
        replaced.swap_remove(crash)
      } else if batch.any(seen => seen.path == paths[crash]) {
        replaced.add(crash)
      }
    }

    shown = paths.map((crash, path) => {
      (crash, "{Char(path)}" + if replaced.has(crash) { " [replaced]" } else { "" })
    })

    for group in 0..sorted.founders.size {
      listed = shown.filter(((crash, _)) => sorted.group_of(digest_of("{crash}")) == group)
      expect members(sorted, GroupName { group }) == listed.map(((_, line)) => "{line}\n").join("")

      best_first = listed.sorted_by(((crash, _)) => {
        (
          replaced.has(crash),
          -paths.count((other, _) => crash_stacks[other] == crash_stacks[crash]),
        )
      })

      entry = ranking(sorted, none).cut_text(". G{group + 1} ").1 else panic("each group is ranked")
      expect entry.lines()[1] == "   typical: {best_first[0].1} (abort)"
    }
  }
}

test "a short list still has every new group" {
  expect ranking(two_batches(), 1).lines().filter(line => line.contains(". G"))
    == ["1. G1  3 dumps (42.9%)", "4. G4  1 dump (14.3%)  NEW"]
}

test "an empty catalog has only a heading" {
  expect ranking(Catalog([]), none) == "0 dumps in 0 groups, 0 new\n"
}

test "a group's members are listed in the order that they were added" {
  expect members(two_batches(), GroupName { group: 0 }) == "2\n5\n6\n"
}

test "a path can't add lines or escape codes to the output" {
  var sorted = Catalog([])
  add(edit sorted, [("a\nb\u{1b}[2J", "x")])
  expect members(sorted, GroupName { group: 0 }).lines().size == 1
  expect not ranking(sorted, none).contains("\u{1b}")
}

// Returns the name that a listed path stands for. One in quotes is read as bash does.
fn name_listed_as(listed: Str) -> List<u8>? {
  var rest = listed.strip_prefix("$'") else return copy listed.bytes
  var name = List<u8>()
  while rest != "'" {
    if rest.strip_prefix(`\x`) is some(digits) {
      name.push(u8(try (try digits.slice(0, 2)).parse_digits(16)))
      rest = digits[2..]
    } else if rest.starts_with(`\\`) or rest.starts_with(`\'`) {
      name.push(rest[1])
      rest = rest[2..]
    } else {
      (c, size) = try rest.bytes.decode_char(0)
      if c is '\\' | '\'' { return none }
      name.extend(rest[..size])
      rest = rest[size..]
    }
  }

  name
}

// Some of these can't be printed, and the rest could be taken for quoting. U+10FEFF is how the
// catalog spells the byte 0xff.
table Awkward    | text: Str {
  opening        | "$'"
  quote          | "'"
  backslash      | `\`
  spelled_escape | `\x41`
  digit          | "a"
  newline        | "\n"
  direction_mark | "\u{202e}"
  replacement    | "\u{fffd}"
  private_use    | "\u{10feff}"
}

type Piece = byte(u8) | character(Char) | awkward(Awkward)

test "any path is listed as exactly its own name, safely and on one line" (pieces: List<Piece>) {
  var name = List<u8>()
  for piece in pieces {
    match piece {
      :byte(byte) => name.push(byte)
      :character(c) => name.extend("{c}")
      :awkward(awkward) => name.extend(awkward.text)
    }
  }

  path = system.decode_file_name(name)
  var sorted = Catalog([])
  add(edit sorted, [(path, "x")])
  listed = Text(members(sorted, GroupName { group: 0 }).trim_suffix("\n"))
  expect name_listed_as(listed) == name
  expect not listed.char_list().any(c => c.is_unsafe_to_print())
  expect ranking(sorted, none).lines()[3] == "   typical: {listed} (bad read)"

  // A path that needs no quotes gets none.
  if printf.replace_control_chars(path) == path and not path.starts_with("$'") {
    expect listed == path
  }

  sorted.add([arrival("another {path}", path: path)])
  expect members(sorted, GroupName { group: 0 }) == "{listed} [replaced]\n"
}

test "a group's name reads back, and nothing else is one" {
  expect GroupName.read("G12") is some(name) and name.group == 11 and "{name}" == "G12"
  expect GroupName.read(each("", "G", "G0", "12", "G-1", "G99999999999999999999")) is none
}

test "a dump's details say what's missing from it" {
  loaded = ModuleTable.of([]) else panic("nothing overlaps")
  crash = Dump {
    fault: :bad_instruction,
    program_counter: 4,
    loaded,
    calls: [16],
    is_stack_broken: true,
  }

  expect details(crash, digest_of(""), Catalog([])) == """
    fault:     bad instruction at an address in no module
    group:     not in the catalog
    signature: no usable frames
    modules:
    calls:
      0x00000010  an address in no module
      (the rest of the stack is broken)

    """
}
