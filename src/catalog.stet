// Remembers every dump that has been sorted, and the group that it's in.
//
// This file has what's saved, the rules that every change keeps, and `add`. Each of the other jobs
// has a part in catalog/.

part catalog/groups, catalog/paths

import bytes { Bytes }
import ./distance { between, max_similar }
import ./dump { Fault }
import ./index { Index }
import ./modules { Build }
import ./signature { Helper, Signature }
import ./symbols { BuildMap, Symbols }

// The SHA-256 of a dump's file, which identifies the dump under any name.
pub type Digest = [u8; 32]

// A dump that has been read, and is waiting to be sorted. `builds` has those whose maps, or lack of
// one, its signature relies on.
pub data Arrival {
  digest: Digest,
  path: Text,
  fault: Fault,
  signature: Signature,
  builds: List<Build> = [],
}

// `stack` is the position of the dump's signature in the catalog's `stacks`. A dump is replaced
// once another has been found at its path, and until it's found again itself.
pub data Member { path: Text, fault: Fault, stack: Size, is_replaced: Bool = false }

// A group is known by its position in `founders`.
pub type Catalog {
  pub readonly helpers: List<Helper>,
  pub readonly founders: List<Signature> = [],
  pub readonly stacks: Map<Signature, Size> = Map(),  // The group of each signature.
  pub readonly members: Map<Digest, Member> = Map(),
  pub readonly first_new_group: Size = 0,
  pub readonly symbols: Symbols = Symbols {},
  pub readonly unnamed: Set<Build> = Set(),  // The builds that a dump was sorted without a map for.

  // This is false if the first dumps were sorted by a release that didn't record their builds.
  pub readonly knows_builds: Bool = false,

  // Whether a sorted dump has a call in each mapped build. That isn't known for a build that's left
  // out, whose map was taken by a release that didn't record it, until an add reads every dump.
  pub readonly is_map_used: Map<Build, Bool> = Map(),
}
  // Each member has one signature, and each signature has one group, which exists. A founder is in
  // the group that it started.
  claim every _, member in @members { member.stack < @stacks.size }
  claim every _, group in @stacks { group < @founders.size }
  claim every group, founder in @founders { @stacks.get(founder) == group }
  claim @first_new_group <= @founders.size
  claim every method { keeps(old self, self) }
  claim every method { places_well(old self, self) }
  claim every method { keeps_names(old self, self) }

pub Catalog is Bytes { is_saved = true }

// Every group still has its number and its founder. Every dump is still in the same group and at
// the same place in the list, and only its path and its mark may differ. The helpers are the same,
// unless no dump had been sorted with them.
spec fn keeps(before: Catalog, after: Catalog) -> Bool {
  (before.members.is_empty() or after.helpers == before.helpers)
    and after.founders.size >= before.founders.size
    and after.founders[..before.founders.size] == before.founders
    and after.stacks.size >= before.stacks.size
    and every i in 0..before.stacks.size {
      after.stacks.key_at(i) == before.stacks.key_at(i)
        and after.stacks.value_at(i) == before.stacks.value_at(i)
    }
    and after.members.size >= before.members.size
    and every i in 0..before.members.size {
      after.members.key_at(i) == before.members.key_at(i)
        and is_same_dump(before.members.value_at(i), after.members.value_at(i))
    }
}

// A build's map changes, or it gains one, only if that can't have changed how a dump was sorted. A
// used map stays used, and an unnamed build stays unnamed.
spec fn keeps_names(before: Catalog, after: Catalog) -> Bool {
  symbols.extends(before.symbols, after.symbols)
    and (every build in before.unnamed { after.unnamed.has(build) })
    and (every build, _ in before.symbols.maps {
      before.is_map_used.get(build) != true or after.is_map_used.get(build) == true
    })
    and (before.members.is_empty() or after.knows_builds == before.knows_builds)
    and every build, _ in after.symbols.maps {
      symbols.keeps_map(before.symbols, after.symbols, build) or may_take_map(before, build)
    }
}

// A map that the build has must be known to have played no part in sorting. If it has none, it
// can't be unnamed, its module can't have a helper that's given by offset, and the dumps' builds
// have to be known.
spec fn may_take_map(sorted: Catalog, build: Build) -> Bool {
  if sorted.symbols.maps.has(build) {
    sorted.members.is_empty()
      or sorted.is_map_used.get(build) == false
      or signature.skips_module(build.module, sorted.helpers)
  } else {
    not sorted.unnamed.has(build)
      and (sorted.members.is_empty() or sorted.knows_builds)
      and every helper in sorted.helpers { helper.module != build.module or helper.offset is none }
  }
}

spec fn is_same_dump(before: Member, after: Member) -> Bool {
  after == Member { ..before, path: after.path, is_replaced: after.is_replaced }
}

pub fn Catalog.new(take helpers: List<Helper>) -> Catalog { Catalog { helpers } }

pub fn Catalog.group_of(self, digest: Digest) -> Size? {
  @stacks.value_at((try @members.get(digest)).stack)
}

pub type BadHelper = not_in_a_map(Helper) | offset_in_mapped_module(Helper)

// Once there's a dump, the helpers are fixed. With others, the same crash could land in a second
// group.
pub fn Catalog.offer_helpers(edit self, asked: [Helper]) fails BadHelper {
  claim if succeeds {
    every helper in asked {
      helper.offset is none or not @symbols.has_module(helper.module)
    }
  }

  for helper in asked {
    if helper.name is some(name) and not @symbols.has_function(helper.module, name) {
      fail :not_in_a_map(helper)
    }

    if helper.offset is not none and @symbols.has_module(helper.module) {
      fail :offset_in_mapped_module(helper)
    }
  }

  if @members.is_empty() and not asked.is_empty() { @helpers = asked }
}

pub table Unmappable | message: Str {
  other_functions    | "it already has a map with other functions"
  unknown_builds     | "the catalog holds dumps from before it recorded their builds"
  unnamed            | "its dumps have been sorted without a map"
  offset_helper      | "its module has a helper that's given by offset"
  given_twice        | "it's given twice, with other functions"
  used               | "its dumps have been sorted with the map that it has"
  maybe_used         | maybe_used_advice
}

const maybe_used_advice = "its map may be in use. To find out, add only the dumps that the catalog "
  + "already holds, all in one `add`. A new dump may make the map final. If one that it holds is "
  + "gone, it takes a new catalog"

// Giving a map again can't make one that may be in use pass for unused.
spec fn keeps_uses(before: Catalog, after: Catalog) -> Bool {
  every build, _ in before.symbols.maps {
    after.is_map_used.get(build) == before.is_map_used.get(build)
  }
}

pub fn Catalog.add_map(edit self, map: BuildMap) fails Unmappable {
  claim identical(self, Catalog { ..old self, symbols: @symbols, is_map_used: @is_map_used })
  claim keeps_uses(old self, self)
  claim if succeeds { @symbols.maps.has(map.build) }
  claim every build, _ in (old @symbols).maps { symbols.keeps_map(old @symbols, @symbols, build) }

  if @symbols.maps.has(map.build) {
    if @symbols.has_map(map) { return }
    fail :other_functions
  }

  @check_new_map(map.build)
  @symbols.put(map)
  @is_map_used[map.build] = false
}

// Refuses to give the build a new map if its dumps were sorted with other names, or with none. The
// same crash could then land in a second group.
fn Catalog.check_new_map(self, build: Build) fails Unmappable {
  claim succeeds == may_take_map(self, build)

  if @symbols.maps.has(build) {
    if @members.is_empty() or signature.skips_module(build.module, @helpers) { return }
    is_used = @is_map_used.get(build) else fail :maybe_used
    if is_used { fail :used }
    return
  }

  if not @members.is_empty() and not @knows_builds { fail :unknown_builds }
  if @unnamed.has(build) { fail :unnamed }
  if @helpers.any(helper => helper.module == build.module and helper.offset is not none) {
    fail :offset_helper
  }
}

pub type BadReplacement = unmappable(Build, Unmappable) | loses_helper(Helper)

// Gives each build its map, in place of any that it has.
pub fn Catalog.replace_maps(edit self, maps: [BuildMap]) fails BadReplacement {
  claim if fails { identical(self, old self) }
  claim identical(self, Catalog { ..old self, symbols: @symbols, is_map_used: @is_map_used })
  claim keeps_uses(old self, self)
  claim every build: Build {
    maps.any(map => map.build == build) or symbols.keeps_map(old @symbols, @symbols, build)
  }

  claim if succeeds {
    every helper in @helpers {
      if helper.name is some(name) { @symbols.has_function(helper.module, name) }
    }
  }

  var corrected = copy @symbols, given = Set<Build>(), changed = List<Build>()
  for map in maps {
    invariant symbols.extends(@symbols, corrected)
    invariant every build: Build {
      changed.has(build) or symbols.keeps_map(@symbols, corrected, build)
    }

    is_first = given.add(map.build)
    if corrected.has_map(map) { continue }
    if not is_first { fail :unmappable(map.build, :given_twice) }
    corrected.put(map)
    changed.push(map.build)
  }

  // This waits for all of the maps, since a helper may move from one build to another.
  for helper in @helpers {
    if helper.name is some(name) and not corrected.has_function(helper.module, name) {
      fail :loses_helper(helper)
    }
  }

  for at, build in changed {
    invariant every done in changed[..at] { may_take_map(self, done) }

    @check_new_map(build) catch problem { fail :unmappable(build, problem) }
  }

  for build in changed {
    if not @symbols.maps.has(build) { @is_map_used[build] = false }
  }

  @symbols = corrected
}

// Returns each build that the dumps would make unnamed though its module has a map, with the path
// of the first dump that would.
pub fn Catalog.forgotten_maps(self, arrivals: [Arrival]) -> Map<Build, Text> {
  var forgotten = Map<Build, Text>(), seen = Set<Build>()
  for arrival in arrivals {
    for build in arrival.builds {
      if @unnamed.has(build) or seen.has(build) { continue }
      seen.add(build)
      if not @symbols.maps.has(build) and @symbols.has_module(build.module) {
        forgotten[build] = arrival.path
      }
    }
  }

  forgotten
}

// Sorts the dumps that aren't in the catalog yet, and brings the paths of the rest up to date.
pub fn Catalog.add(edit self, arrivals: [Arrival]) {
  claim every arrival in arrivals {
    @group_of(arrival.digest) is some(group) and group < @founders.size
  }

  claim every digest, _ in old @members { @group_of(digest) == (old self).group_of(digest) }
  claim @helpers == old @helpers
  claim identical(@symbols, old @symbols)
  claim is_sure_of_unused(old self, self, arrivals)
  claim every arrival in arrivals {
    every build in arrival.builds { is_recorded(self, build) }
  }

  // Each dump that arrived is listed, unmarked, under a path at which it did.
  claim every arrival in arrivals {
    @members.get(arrival.digest) is some(member)
      and arrived_at(arrivals, arrival.digest, member.path)
      and not member.is_replaced
  }

  claim every digest, member in old @members { follows(arrivals, digest, member, @members[digest]) }

  // Finding known dumps again doesn't change which groups are new.
  claim if every arrival in arrivals { (old @members).has(arrival.digest) } {
    @first_new_group == old @first_new_group and @founders == old @founders
  }

  // A signature is never put with a founder that's unlike it, or that crashed in another function.
  claim every position in old @stacks.size..@stacks.size {
    spec founder = @founders[@stacks.value_at(position)]
    between(@stacks.key_at(position), founder) <= max_similar
      and @stacks.key_at(position).first() == founder.first()
  } by {
    is_like_its_founder(@founders, @stacks, position)
  }

  // Nothing else is added, and a dump is filed under its own signature.
  claim every digest, member in @members {
    (old @members).has(digest) or any arrival in arrivals {
      arrival.digest == digest and arrival.signature == @stacks.key_at(member.stack)
    }
  }

  claim every position in old @stacks.size..@stacks.size {
    any arrival in arrivals { arrival.signature == @stacks.key_at(position) }
  }

  if @members.is_empty() { @knows_builds = true }
  @record_builds(arrivals)
  @follow_files(arrivals)

  commonest = @commonest_first(arrivals)
  if not commonest.is_empty() { @first_new_group = @founders.size }

  var index = Index()
  for group, founder in @founders {
    invariant index.added == @founders[..group]

    index.add(founder)
  }

  // The commonest form of a crash makes the best founder, so it gets the first chance to be one.
  for signature in commonest {
    invariant index.added == @founders and places_well(old self, self)

    _ = @place(signature, edit index)
  }

  for arrival in arrivals {
    invariant index.added == @founders and places_well(old self, self)
    invariant every other in arrivals {
      if @members.get(other.digest) is some(member) {
        arrived_at(arrivals, other.digest, member.path) and not member.is_replaced
      }
    }

    if @members.has(arrival.digest) { continue }
    stack = @place(arrival.signature, edit index)
    @members[arrival.digest] = Member { path: arrival.path, fault: arrival.fault, stack }
  }
}

spec fn is_recorded(sorted: Catalog, build: Build) -> Bool {
  if sorted.symbols.maps.has(build) {
    sorted.is_map_used.get(build) == true
  } else {
    sorted.unnamed.has(build)
  }
}

// A map is only found to be unused by reading every dump.
spec fn is_sure_of_unused(before: Catalog, after: Catalog, arrivals: [Arrival]) -> Bool {
  every build: Build {
    if after.is_map_used.get(build) == false and before.is_map_used.get(build) != false {
      every digest, _ in before.members {
        any arrival in arrivals { arrival.digest == digest }
      }
    }
  }
}

fn Catalog.record_builds(edit self, arrivals: [Arrival]) {
  claim identical(self, Catalog { ..old self, unnamed: @unnamed, is_map_used: @is_map_used })
  claim every arrival in arrivals {
    every build in arrival.builds { is_recorded(self, build) }
  }

  claim is_sure_of_unused(old self, self, arrivals)

  if @symbols.maps.any((build, _) => not @is_map_used.has(build)) and @are_all_in(arrivals) {
    for build, _ in @symbols.maps {
      if not @is_map_used.has(build) { @is_map_used[build] = false }
    }
  }

  for arrival in arrivals {
    for build in arrival.builds {
      if @symbols.maps.has(build) { @is_map_used[build] = true } else { @unnamed.add(build) }
    }
  }
}

// Returns true if each of the catalog's dumps has arrived again.
fn Catalog.are_all_in(self, arrivals: [Arrival]) -> Bool {
  arrived = Set.of(arrivals.map(arrival => arrival.digest))
  @members.all((digest, _) => arrived.has(digest))
}
