// Remembers every dump that has been sorted, and the group that it's in.
//
// A group is measured from its founder, the signature that started it, and a signature's group is
// decided once, when it's first seen. Nothing is ever decided again, so the groups only grow. Only
// a dump's path and its mark can change, as its file is moved or replaced.

import bytes { Bytes }
import ./distance { between, max_similar }
import ./dump { Fault }
import ./index { Index }
import ./modules { Build }
import ./signature { Helper, Signature }
import ./symbols { BuildMap, Symbols }

// The SHA-256 of a dump's file, which identifies the dump under any name.
pub type Digest = [u8; 32]

// A dump that has been read, and is waiting to be sorted. `builds` has those whose maps, or lack of
// one, its signature relies on.
pub data Arrival {
  digest: Digest,
  path: Text,
  fault: Fault,
  signature: Signature,
  builds: List<Build> = [],
}

// `stack` is the position of the dump's signature in the catalog's `stacks`. A dump is replaced
// once another has been found at its path, and until it's found again itself.
pub data Member { path: Text, fault: Fault, stack: Size, is_replaced: Bool = false }

// A group is known by its position in `founders`.
pub type Catalog {
  pub readonly helpers: List<Helper>,
  pub readonly founders: List<Signature> = [],
  pub readonly stacks: Map<Signature, Size> = Map(),  // The group of each signature.
  pub readonly members: Map<Digest, Member> = Map(),
  pub readonly first_new_group: Size = 0,
  pub readonly symbols: Symbols = Symbols {},
  pub readonly unnamed: Set<Build> = Set(),  // The builds that a dump was sorted without a map for.

  // This is false if the first dumps were sorted by a release that didn't record their builds.
  pub readonly knows_builds: Bool = false,

  // Whether a sorted dump has a call in each mapped build. That isn't known for a build that's left
  // out, whose map was taken by a release that didn't record it, until an add reads every dump.
  pub readonly is_map_used: Map<Build, Bool> = Map(),
}
  // Each member has one signature, and each signature has one group, which exists. A founder is in
  // the group that it started.
  claim every _, member in @members { member.stack < @stacks.size }
  claim every _, group in @stacks { group < @founders.size }
  claim every group, founder in @founders { @stacks.get(founder) == group }
  claim @first_new_group <= @founders.size
  claim every method { keeps(old self, self) }
  claim every method { places_well(old self, self) }
  claim every method { keeps_names(old self, self) }

pub Catalog is Bytes { is_saved = true }

// Every group still has its number and its founder. Every dump is still in the same group and at
// the same place in the list, and only its path and its mark may differ. The helpers are the same,
// unless no dump had been sorted with them.
spec fn keeps(before: Catalog, after: Catalog) -> Bool {
  (before.members.is_empty() or after.helpers == before.helpers)
    and after.founders.size >= before.founders.size
    and after.founders[..before.founders.size] == before.founders
    and after.stacks.size >= before.stacks.size
    and every i in 0..before.stacks.size {
      after.stacks.key_at(i) == before.stacks.key_at(i)
        and after.stacks.value_at(i) == before.stacks.value_at(i)
    }
    and after.members.size >= before.members.size
    and every i in 0..before.members.size {
      after.members.key_at(i) == before.members.key_at(i)
        and is_same_dump(before.members.value_at(i), after.members.value_at(i))
    }
}

// A build's map changes, or it gains one, only if that can't have changed how a dump was sorted. A
// used map stays used, and an unnamed build stays unnamed.
spec fn keeps_names(before: Catalog, after: Catalog) -> Bool {
  symbols.extends(before.symbols, after.symbols)
    and (every build in before.unnamed { after.unnamed.has(build) })
    and (every build, _ in before.symbols.maps {
      before.is_map_used.get(build) != true or after.is_map_used.get(build) == true
    })
    and (before.members.is_empty() or after.knows_builds == before.knows_builds)
    and every build, _ in after.symbols.maps {
      symbols.keeps_map(before.symbols, after.symbols, build) or may_take_map(before, build)
    }
}

// A map that the build has must be known to have played no part in sorting. If it has none, it
// can't be unnamed, its module can't have a helper that's given by offset, and the dumps' builds
// have to be known.
spec fn may_take_map(sorted: Catalog, build: Build) -> Bool {
  if sorted.symbols.maps.has(build) {
    sorted.members.is_empty()
      or sorted.is_map_used.get(build) == false
      or signature.skips_module(build.module, sorted.helpers)
  } else {
    not sorted.unnamed.has(build)
      and (sorted.members.is_empty() or sorted.knows_builds)
      and every helper in sorted.helpers { helper.module != build.module or helper.offset is none }
  }
}

spec fn is_same_dump(before: Member, after: Member) -> Bool {
  after == Member { ..before, path: after.path, is_replaced: after.is_replaced }
}

// Each new signature is well placed, and each one that was still is. That isn't a claim on the
// type, which would be tested on every pair whenever a catalog was read.
spec fn places_well(before: Catalog, after: Catalog) -> Bool {
  every position in 0..after.stacks.size {
    if position >= before.stacks.size or is_well_placed(before.founders, before.stacks, position) {
      is_well_placed(after.founders, after.stacks, position)
    }
  }
}

// Of the groups that were there when it came, the signature at this position joined the closest
// similar one, and the oldest if there was a tie. It founded a group only if none was similar.
spec fn is_well_placed(founders: [Signature], stacks: Map<Signature, Size>, position: Int) -> Bool {
  require 0 <= position < stacks.size

  (signature, group) = (stacks.key_at(position), stacks.value_at(position))
  founder = founders.get(group) else return false
  if founder == signature {
    return every other in founders {
      if came_before(stacks, other, position) { between(signature, other) > max_similar }
    }
  }

  least = between(signature, founder)
  came_before(stacks, founder, position)
    and least <= max_similar
    and every other_group, other in founders {
      if came_before(stacks, other, position) {
        least < between(signature, other)
          or (least == between(signature, other) and group <= other_group)
      }
    }
}

spec fn came_before(stacks: Map<Signature, Size>, signature: Signature, position: Int) -> Bool {
  stacks.position(signature) is some(at) and at < position
}

spec fn arrived_at(arrivals: [Arrival], digest: Digest, path: Str) -> Bool {
  any arrival in arrivals { arrival.digest == digest and arrival.path == path }
}

// A dump that arrived keeps its path if it was there, and otherwise takes the first that it was at.
spec fn found_path(arrivals: [Arrival], digest: Digest, listed: Str) -> Str? {
  if arrived_at(arrivals, digest, listed) { return listed }
  arrivals[try arrivals.find_where(arrival => arrival.digest == digest)].path
}

// A dump that didn't arrive keeps its path and any mark, and is marked if another was at that path.
spec fn follows(arrivals: [Arrival], digest: Digest, before: Member, after: Member) -> Bool {
  if found_path(arrivals, digest, before.path) is some(path) {
    after.path == path and not after.is_replaced
  } else {
    after.path == before.path
      and after.is_replaced
        == (before.is_replaced or arrivals.any(arrival => arrival.path == before.path))
  }
}

pub fn Catalog.new(take helpers: List<Helper>) -> Catalog { Catalog { helpers } }

pub fn Catalog.group_of(self, digest: Digest) -> Size? {
  @stacks.value_at((try @members.get(digest)).stack)
}

pub type BadHelper = not_in_a_map(Helper) | offset_in_mapped_module(Helper)

// Once there's a dump, the helpers are fixed. With others, the same crash could land in a second
// group.
pub fn Catalog.offer_helpers(edit self, asked: [Helper]) fails BadHelper {
  claim if succeeds {
    every helper in asked {
      helper.offset is none or not @symbols.has_module(helper.module)
    }
  }

  for helper in asked {
    if helper.name is some(name) and not @symbols.has_function(helper.module, name) {
      fail :not_in_a_map(helper)
    }

    if helper.offset is not none and @symbols.has_module(helper.module) {
      fail :offset_in_mapped_module(helper)
    }
  }

  if @members.is_empty() and not asked.is_empty() { @helpers = asked }
}

pub table Unmappable | message: Str {
  other_functions    | "it already has a map with other functions"
  unknown_builds     | "the catalog holds dumps from before it recorded their builds"
  unnamed            | "its dumps have been sorted without a map"
  offset_helper      | "its module has a helper that's given by offset"
  given_twice        | "it's given twice, with other functions"
  used               | "its dumps have been sorted with the map that it has"
  maybe_used         | maybe_used_advice
}

const maybe_used_advice = "its map may be in use. To find out, add only the dumps that the catalog "
  + "already holds, all in one `add`. A new dump may make the map final. If one that it holds is "
  + "gone, it takes a new catalog"

// Giving a map again can't make one that may be in use pass for unused.
spec fn keeps_uses(before: Catalog, after: Catalog) -> Bool {
  every build, _ in before.symbols.maps {
    after.is_map_used.get(build) == before.is_map_used.get(build)
  }
}

pub fn Catalog.add_map(edit self, map: BuildMap) fails Unmappable {
  claim identical(self, Catalog { ..old self, symbols: @symbols, is_map_used: @is_map_used })
  claim keeps_uses(old self, self)
  claim if succeeds { @symbols.maps.has(map.build) }
  claim every build, _ in (old @symbols).maps { symbols.keeps_map(old @symbols, @symbols, build) }

  if @symbols.maps.has(map.build) {
    if @symbols.has_map(map) { return }
    fail :other_functions
  }

  @check_new_map(map.build)
  @symbols.put(map)
  @is_map_used[map.build] = false
}

// Refuses to give the build a new map if its dumps were sorted with other names, or with none. The
// same crash could then land in a second group.
fn Catalog.check_new_map(self, build: Build) fails Unmappable {
  claim succeeds == may_take_map(self, build)

  if @symbols.maps.has(build) {
    if @members.is_empty() or signature.skips_module(build.module, @helpers) { return }
    is_used = @is_map_used.get(build) else fail :maybe_used
    if is_used { fail :used }
    return
  }

  if not @members.is_empty() and not @knows_builds { fail :unknown_builds }
  if @unnamed.has(build) { fail :unnamed }
  if @helpers.any(helper => helper.module == build.module and helper.offset is not none) {
    fail :offset_helper
  }
}

pub type BadReplacement = unmappable(Build, Unmappable) | loses_helper(Helper)

// Gives each build its map, in place of any that it has.
pub fn Catalog.replace_maps(edit self, maps: [BuildMap]) fails BadReplacement {
  claim if fails { identical(self, old self) }
  claim identical(self, Catalog { ..old self, symbols: @symbols, is_map_used: @is_map_used })
  claim keeps_uses(old self, self)
  claim every build: Build {
    maps.any(map => map.build == build) or symbols.keeps_map(old @symbols, @symbols, build)
  }

  claim if succeeds {
    every helper in @helpers {
      if helper.name is some(name) { @symbols.has_function(helper.module, name) }
    }
  }

  var corrected = copy @symbols, given = Set<Build>(), changed = List<Build>()
  for map in maps {
    invariant symbols.extends(@symbols, corrected)
    invariant every build: Build {
      changed.has(build) or symbols.keeps_map(@symbols, corrected, build)
    }

    is_first = given.add(map.build)
    if corrected.has_map(map) { continue }
    if not is_first { fail :unmappable(map.build, :given_twice) }
    corrected.put(map)
    changed.push(map.build)
  }

  // This waits for all of the maps, since a helper may move from one build to another.
  for helper in @helpers {
    if helper.name is some(name) and not corrected.has_function(helper.module, name) {
      fail :loses_helper(helper)
    }
  }

  for at, build in changed {
    invariant every done in changed[..at] { may_take_map(self, done) }

    @check_new_map(build) catch problem { fail :unmappable(build, problem) }
  }

  for build in changed {
    if not @symbols.maps.has(build) { @is_map_used[build] = false }
  }

  @symbols = corrected
}

// Returns each build that the dumps would make unnamed though its module has a map, with the path
// of the first dump that would.
pub fn Catalog.forgotten_maps(self, arrivals: [Arrival]) -> Map<Build, Text> {
  var forgotten = Map<Build, Text>(), seen = Set<Build>()
  for arrival in arrivals {
    for build in arrival.builds {
      if @unnamed.has(build) or seen.has(build) { continue }
      seen.add(build)
      if not @symbols.maps.has(build) and @symbols.has_module(build.module) {
        forgotten[build] = arrival.path
      }
    }
  }

  forgotten
}

// Sorts the dumps that aren't in the catalog yet, and brings the paths of the rest up to date.
pub fn Catalog.add(edit self, arrivals: [Arrival]) {
  claim every arrival in arrivals {
    @group_of(arrival.digest) is some(group) and group < @founders.size
  }

  claim every digest, _ in old @members { @group_of(digest) == (old self).group_of(digest) }
  claim @helpers == old @helpers
  claim identical(@symbols, old @symbols)
  claim is_sure_of_unused(old self, self, arrivals)
  claim every arrival in arrivals {
    every build in arrival.builds { is_recorded(self, build) }
  }

  // Each dump that arrived is listed, unmarked, under a path at which it did.
  claim every arrival in arrivals {
    @members.get(arrival.digest) is some(member)
      and arrived_at(arrivals, arrival.digest, member.path)
      and not member.is_replaced
  }

  claim every digest, member in old @members { follows(arrivals, digest, member, @members[digest]) }

  // Finding known dumps again doesn't change which groups are new.
  claim if every arrival in arrivals { (old @members).has(arrival.digest) } {
    @first_new_group == old @first_new_group and @founders == old @founders
  }

  // A signature is never put with a founder that's unlike it, or that crashed in another function.
  claim every position in old @stacks.size..@stacks.size {
    spec founder = @founders[@stacks.value_at(position)]
    between(@stacks.key_at(position), founder) <= max_similar
      and @stacks.key_at(position).first() == founder.first()
  } by {
    is_like_its_founder(@founders, @stacks, position)
  }

  // Nothing else is added, and a dump is filed under its own signature.
  claim every digest, member in @members {
    (old @members).has(digest) or any arrival in arrivals {
      arrival.digest == digest and arrival.signature == @stacks.key_at(member.stack)
    }
  }

  claim every position in old @stacks.size..@stacks.size {
    any arrival in arrivals { arrival.signature == @stacks.key_at(position) }
  }

  if @members.is_empty() { @knows_builds = true }
  @record_builds(arrivals)
  @follow_files(arrivals)

  commonest = @commonest_first(arrivals)
  if not commonest.is_empty() { @first_new_group = @founders.size }

  var index = Index()
  for group, founder in @founders {
    invariant index.added == @founders[..group]

    index.add(founder)
  }

  // The commonest form of a crash makes the best founder, so it gets the first chance to be one.
  for signature in commonest {
    invariant index.added == @founders and places_well(old self, self)

    _ = @place(signature, edit index)
  }

  for arrival in arrivals {
    invariant index.added == @founders and places_well(old self, self)
    invariant every other in arrivals {
      if @members.get(other.digest) is some(member) {
        arrived_at(arrivals, other.digest, member.path) and not member.is_replaced
      }
    }

    if @members.has(arrival.digest) { continue }
    stack = @place(arrival.signature, edit index)
    @members[arrival.digest] = Member { path: arrival.path, fault: arrival.fault, stack }
  }
}

spec fn is_recorded(sorted: Catalog, build: Build) -> Bool {
  if sorted.symbols.maps.has(build) {
    sorted.is_map_used.get(build) == true
  } else {
    sorted.unnamed.has(build)
  }
}

// A map is only found to be unused by reading every dump.
spec fn is_sure_of_unused(before: Catalog, after: Catalog, arrivals: [Arrival]) -> Bool {
  every build: Build {
    if after.is_map_used.get(build) == false and before.is_map_used.get(build) != false {
      every digest, _ in before.members {
        any arrival in arrivals { arrival.digest == digest }
      }
    }
  }
}

fn Catalog.record_builds(edit self, arrivals: [Arrival]) {
  claim identical(self, Catalog { ..old self, unnamed: @unnamed, is_map_used: @is_map_used })
  claim every arrival in arrivals {
    every build in arrival.builds { is_recorded(self, build) }
  }

  claim is_sure_of_unused(old self, self, arrivals)

  if @symbols.maps.any((build, _) => not @is_map_used.has(build)) and @are_all_in(arrivals) {
    for build, _ in @symbols.maps {
      if not @is_map_used.has(build) { @is_map_used[build] = false }
    }
  }

  for arrival in arrivals {
    for build in arrival.builds {
      if @symbols.maps.has(build) { @is_map_used[build] = true } else { @unnamed.add(build) }
    }
  }
}

// Returns true if each of the catalog's dumps has arrived again.
fn Catalog.are_all_in(self, arrivals: [Arrival]) -> Bool {
  arrived = Set.of(arrivals.map(arrival => arrival.digest))
  @members.all((digest, _) => arrived.has(digest))
}

// Moves each known dump to where it was found, or marks it if only another was found in its place.
fn Catalog.follow_files(edit self, arrivals: [Arrival]) {
  claim identical(self, Catalog { ..old self, members: @members })
  claim @members.size == old @members.size
  claim every digest, _ in @members { (old @members).has(digest) }
  claim every digest, member in old @members { follows(arrivals, digest, member, @members[digest]) }
  claim every arrival in arrivals {
    if @members.get(arrival.digest) is some(member) {
      arrived_at(arrivals, arrival.digest, member.path) and not member.is_replaced
    }
  } by {
    if (old @members).get(arrival.digest) is some(was) {
      prove found_path(arrivals, arrival.digest, was.path) is some(path)
        and arrived_at(arrivals, arrival.digest, path)
      prove follows(arrivals, arrival.digest, was, @members[arrival.digest])
    }
  }

  var found_at = Map<Digest, Str>(), occupied = Set<Str>()
  for at, arrival in arrivals {
    spec done = arrivals[..at]

    invariant every path: Text { occupied.has(path) == done.any(other => other.path == path) }
    invariant every digest, member in @members {
      found_at.get(digest) == found_path(done, digest, member.path)
    }

    occupied.add(arrival.path)
    known = @members.get(arrival.digest) else continue
    if arrival.path == known.path or not found_at.has(arrival.digest) {
      found_at[arrival.digest] = arrival.path
    }
  }

  for digest, edit member in @members {
    if found_at.get(digest) is some(path) {
      member.path = path
      member.is_replaced = false
    } else if occupied.has(member.path) {
      member.is_replaced = true
    }
  }
}

// Returns the signatures of the dumps that aren't in the catalog yet. Ties go by the signatures
// themselves, so that the groups don't depend on the names or the order of the files.
fn Catalog.commonest_first(self, arrivals: [Arrival]) -> List<Signature> {
  claim every signature in result {
    any arrival in arrivals { arrival.signature == signature }
  }

  claim if every arrival in arrivals { @members.has(arrival.digest) } { result.is_empty() }

  var seen = Set<Digest>(), counts = Map<Signature, Int>()
  for arrival in arrivals {
    if @members.has(arrival.digest) or seen.has(arrival.digest) { continue }
    seen.add(arrival.digest)
    counts.increment(arrival.signature)
  }

  var counted = counts.into_list()
  counted.sort_with((a, b) => a.1 > b.1 or (a.1 == b.1 and @symbols.is_before(a.0, b.0)))
  counted.map(((signature, _)) => signature)
}

// Gives a signature a group unless it has one, and returns its position in `stacks`.
fn Catalog.place(edit self, signature: Signature, edit founder_index: Index) -> Size {
  require founder_index.size() == @founders.size
  proved require founder_index.added == @founders
  claim founder_index.size() == @founders.size
  claim founder_index.added == @founders
  claim result < @stacks.size and @stacks.key_at(result) == signature
  claim identical(@members, old @members)

  if @stacks.position(signature) is some(known) { return known }

  group = founder_index.nearest(signature) else @founders.size
  if group == @founders.size {
    @founders.push(signature)
    founder_index.add(signature)
  }

  @stacks[signature] = group
  @stacks.size - 1
}

proof fn is_like_its_founder(founders: [Signature], stacks: Map<Signature, Size>, position: Int) {
  require 0 <= position < stacks.size, is_well_placed(founders, stacks, position)
  claim between(stacks.key_at(position), founders[stacks.value_at(position)]) <= max_similar
  claim stacks.key_at(position).first() == founders[stacks.value_at(position)].first()

  spec signature = stacks.key_at(position)
  spec founder = founders[stacks.value_at(position)]
  distance.same_stack_is_nearest(signature)
  if signature.first() != founder.first() { distance.other_faults_are_far(signature, founder) }
}
