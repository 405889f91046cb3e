// Ranks a catalog's groups, and writes them out for people to read.

import system
import ./catalog { Catalog, Digest, Member }
import ./dump { Dump }
import ./modules { Frame }
import ./signature
import ./symbols { Symbols }

const frames_shown = 5
const nowhere = "an address in no module"

// A group's name is G and its number, counting from 1.
pub data GroupName { group: Size }

pub GroupName is Shown, FromText {
  misfit = "must be a group's name, such as G12"

  fn text(self) -> Text { "G{@group + 1}" }

  fn read(text: Str) -> GroupName? {
    number = try (try text.strip_prefix("G")).parse_digits(10)
    GroupName { group: try Size.of(number - 1) }
  }
}

// The typical dump is the first that was added with the group's commonest signature, except that
// one that isn't replaced beats any that is. Replaced dumps still count toward which is commonest.
data Summary { group: Size, dumps: Int, typical: Member }

spec fn group_of(sorted: Catalog, member: Member) -> Int {
  if member.signature_position < sorted.signatures.size {
    sorted.signatures.value_at(member.signature_position)
  } else {
    -1
  }
}

spec fn count_in(sorted: Catalog, members: [Member], group: Int) -> Int {
  members.count(member => group_of(sorted, member) == group)
}

spec fn is_member(sorted: Catalog, member: Member, group: Int) -> Bool {
  sorted.members.values().has(member) and group_of(sorted, member) == group
}

spec fn ranks_above(a: Summary, b: Summary) -> Bool {
  a.dumps > b.dumps or (a.dumps == b.dumps and a.group < b.group)
}

// Returns the largest group first, and the oldest first among equals.
fn ranked(sorted: Catalog) -> List<Summary> {
  // Each dump is counted once, under its own group.
  claim result.sum(summary => summary.dumps) == sorted.members.size
  claim every _, member in sorted.members {
    any summary in result { summary.group == group_of(sorted, member) }
  }

  claim every summary in result {
    summary.dumps == count_in(sorted, sorted.members.values(), summary.group)
      and is_member(sorted, summary.typical, summary.group)
  }

  // The reader is sent to a replaced dump only if its group has no other kind.
  claim every summary in result {
    every member in sorted.members.values() {
      if summary.typical.is_replaced and group_of(sorted, member) == summary.group {
        member.is_replaced
      }
    }
  }

  // No group is listed twice, or out of order.
  claim every j in 0..result.size {
    every i in 0..j {
      result[i].group != result[j].group and ranks_above(result[i], result[j])
    }
  }

  var signature_counts = List.filled(sorted.signatures.size, 0)
  for _, member in sorted.members { signature_counts[member.signature_position] += 1 }

  var by_group = Map<Size, Summary>()
  for _, member in sorted.members {
    spec done = sorted.members.values()[..sorted.members.size - _rest.size()]

    invariant by_group.values().sum(summary => summary.dumps) == done.size
    invariant every earlier in done {
      by_group.has(sorted.signatures.value_at(earlier.signature_position))
    }

    invariant every key, summary in by_group {
      summary.group == key
        and summary.dumps == count_in(sorted, done, key)
        and is_member(sorted, summary.typical, key)
    }

    invariant every earlier in done {
      earlier.is_replaced
        or not by_group[sorted.signatures.value_at(earlier.signature_position)].typical.is_replaced
    }

    group = sorted.signatures.value_at(member.signature_position)
    edit summary =
      by_group.get_or_insert_by(group, () => Summary { group, dumps: 0, typical: member })
    summary.dumps += 1
    if typicality(member, signature_counts) > typicality(summary.typical, signature_counts) {
      summary.typical = member
    }
  }

  var summaries = by_group.values()
  summaries.sort_by(summary => (-summary.dumps, summary.group))
  summaries
}

fn typicality(member: Member, signature_counts: [Int]) -> (Bool, Int) {
  (not member.is_replaced, signature_counts[member.signature_position])
}

// With a `top`, only that many of the largest groups are listed, along with every new one. With
// `since`, the new ones are those numbered above it, and not those that the catalog has as new.
pub fn ranking(sorted: Catalog, top: Size?, since: GroupName? = none) -> Text {
  require if since is some(name) { name.group < sorted.founders.size }

  total = sorted.members.size
  groups = sorted.founders.size
  first_new = since.map(name => name.group + 1) else sorted.first_new_group
  var out = "{total.with_noun("dump", "dumps")} in {groups.with_noun("group", "groups")}"
  out.add(", {(groups - first_new).with_commas()} new\n")

  for rank, summary in ranked(sorted) {
    is_new = summary.group >= first_new
    if rank >= (top else groups) and not is_new { continue }

    name = GroupName { group: summary.group }
    share = (100.0 * F64(summary.dumps) / F64(total)).to_fixed(1)
    out.add("\n{rank + 1}. {name}  {summary.dumps.with_noun("dump", "dumps")} ({share}%)")
    out.add(if is_new { "  NEW\n" } else { "\n" })

    typical = summary.typical
    out.add("   typical: {listed_path(typical)} ({typical.fault.description})\n")
    stack = sorted.signatures.key_at(typical.signature_position)
    out.add("   stack:   {stack_line(stack, frames_shown, sorted.symbols)}\n")
  }

  out
}

// Lists a group's dumps, one path on each line.
pub fn members(sorted: Catalog, name: GroupName) -> Text {
  claim result.bytes
    == sorted.members.values().flat_map(member => if group_of(sorted, member) == name.group {
      "{listed_path(member)}\n".bytes
    } else {
      []
    })

  var out = ""
  for _, member in sorted.members {
    if sorted.signatures.value_at(member.signature_position) == name.group {
      out.add("{listed_path(member)}\n")
    }
  }

  out
}

// Lists the builds that have maps, by name and then size.
pub fn mapped_builds(known: Symbols) -> Text {
  var out = ""
  for build in known.maps.keys().sorted() {
    out.add("{build}  {known.maps[build].size.with_noun("function", "functions")}\n")
  }

  out
}

// Describes one dump, with both its whole stack and the signature that sorting makes of it.
pub fn details(crash: Dump, digest: Digest, sorted: Catalog) -> Text {
  name = sorted.group_of(digest).map(group => "{GroupName { group }}") else "not in the catalog"
  fault_at = crash.loaded.locate(crash.program_counter).map(location => "{location}") else nowhere
  stack = signature.of(crash, sorted.helpers, sorted.symbols)
  var out = "fault:     {crash.fault.description} at {fault_at}\n"
  out.add("group:     {name}\n")
  out.add("signature: {stack_line(stack, signature.max_frames, sorted.symbols)}\n")

  out.add("modules:\n")
  for module in crash.loaded.modules {
    out.add("  0x{Int(module.base).hex(8)}-0x{module.end().hex(8)}  {module.name}\n")
  }

  out.add("calls:\n")
  for address in crash.calls {
    out.add("  0x{Int(address).hex(8)}  {called(crash, address, sorted.symbols)}\n")
  }

  if crash.is_stack_broken { out.add("  (the rest of the stack is broken)\n") }
  out
}

fn called(crash: Dump, address: u32, known: Symbols) -> Text {
  location = crash.loaded.locate(address) else return nowhere
  known.describe(known.frame_at(location))
}

fn stack_line(stack: [Frame], most: Size, known: Symbols) -> Text {
  if stack.is_empty() { return "no usable frames" }
  line = stack.first_items(most).map(frame => known.describe(frame)).join(" < ")
  if stack.size > most { "{line} < ..." } else { line }
}

fn listed_path(member: Member) -> Text {
  path = printable_path(member.path)
  if member.is_replaced { "{path} [replaced]" } else { path }
}

spec fn is_safe_to_print(text: Str) -> Bool {
  every c in text.chars.remaining() { not c.is_unsafe_to_print() }
}

// Whoever uploaded a dump may have chosen its name. One that isn't safe to print, or that looks
// quoted already, is quoted as bash reads it: $'d/a\xff'.
fn printable_path(path: Str) -> Text {
  claim is_safe_to_print(result)

  if not path.starts_with("$'") and not path.chars.any(c => c.is_unsafe_to_print()) { return path }

  var quoted = "$'"
  for c in path.chars {
    invariant is_safe_to_print(quoted)

    if c.is_unsafe_to_print() {
      // The character may stand for a byte that isn't UTF-8.
      for byte in system.raw_name_bytes("{c}") {
        invariant is_safe_to_print(quoted)

        quoted.add("\\x{Int(byte).hex(2)}")
      }
    } else {
      if c is '\\' | '\'' { quoted.push('\\') }
      quoted.push_char(c)
    }
  }

  quoted + "'"
}
