// Remembers every dump that has been sorted, and the group that it's in.
//
// This file has what's saved, the rules that every change keeps, and `add`. Each of the other jobs
// has a part in catalog/.

part catalog/builds, catalog/groups, catalog/helpers, catalog/maps, catalog/paths

import bytes { Bytes }
import ./distance { between, max_similar }
import ./dump { Fault }
import ./index { Index }
import ./modules { Build, ModuleName }
import ./signature { Helper, Signature }
import ./symbols { BuildMap, MapChanges, Symbols }

// The SHA-256 of a dump's file, which identifies the dump under any name.
pub type Digest = [u8; 32]

// A dump that has been read, and is waiting to be sorted. `builds` has those whose maps, or lack of
// one, its signature relies on. `helpers_called` has those that were watched for, and match a call.
pub data Arrival {
  digest: Digest,
  path: Text,
  fault: Fault,
  signature: Signature,
  builds: List<Build> = [],
  helpers_called: List<Helper> = [],
}

// `signature_position` is where the dump's signature is in the catalog's `signatures`. A dump is
// replaced once another has been found at its path, and until it's found again itself.
pub data Member { path: Text, fault: Fault, signature_position: Size, is_replaced: Bool = false }

// Catalogs have been saved with this field's first name.
pub Member is Bytes { signature_position as "stack" }

// A group is known by its position in `founders`.
pub type Catalog {
  pub readonly helpers: List<Helper>,
  pub readonly founders: List<Signature> = [],
  pub readonly signatures: Map<Signature, Size> = Map(),  // The group of each signature.
  pub readonly members: Map<Digest, Member> = Map(),
  pub readonly first_new_group: Size = 0,
  pub readonly symbols: Symbols = Symbols {},

  // The catalog's file holds each build's Standing in these three, since releases added them one at
  // a time. Only catalog/builds.stet works with them, so ask `standing` in their place.
  pub readonly unnamed: Set<Build> = Set(),
  pub readonly knows_builds: Bool = false,
  pub readonly is_map_used: Map<Build, Bool> = Map(),
}
  // Each member has one signature, and each signature has one group, which exists. A founder is in
  // the group that it started.
  claim every _, member in @members { member.signature_position < @signatures.size }
  claim every _, group in @signatures { group < @founders.size }
  claim every group, founder in @founders { @signatures.get(founder) == group }
  claim @first_new_group <= @founders.size
  claim every method { keeps(old self, self) }
  claim every method { places_well(old self, self) }
  claim every method { keeps_names(old self, self) }

pub Catalog is Bytes {
  is_saved = true
  signatures as "stacks"  // Catalogs have been saved with this field's first name.
}

// Every group still has its number and its founder. Every dump is still in the same group and at
// the same place in the list, and only its path and its mark may differ. The helpers are the same,
// unless no dump had been sorted with them.
spec fn keeps(before: Catalog, after: Catalog) -> Bool {
  (before.members.is_empty() or after.helpers == before.helpers)
    and after.founders.size >= before.founders.size
    and after.founders[..before.founders.size] == before.founders
    and after.signatures.size >= before.signatures.size
    and every i in 0..before.signatures.size {
      after.signatures.key_at(i) == before.signatures.key_at(i)
        and after.signatures.value_at(i) == before.signatures.value_at(i)
    }
    and after.members.size >= before.members.size
    and every i in 0..before.members.size {
      after.members.key_at(i) == before.members.key_at(i)
        and is_same_dump(before.members.value_at(i), after.members.value_at(i))
    }
}

spec fn is_same_dump(before: Member, after: Member) -> Bool {
  after == Member { ..before, path: after.path, is_replaced: after.is_replaced }
}

pub fn Catalog.new(take helpers: List<Helper>) -> Catalog { Catalog { helpers } }

pub fn Catalog.group_of(self, digest: Digest) -> Size? {
  @signatures.value_at((try @members.get(digest)).signature_position)
}

// Sorts the dumps that aren't in the catalog yet, and brings the paths of the rest up to date.
pub fn Catalog.add(edit self, arrivals: [Arrival]) {
  claim every arrival in arrivals {
    @group_of(arrival.digest) is some(group) and group < @founders.size
  }

  claim every digest, _ in old @members { @group_of(digest) == (old self).group_of(digest) }
  claim @helpers == old @helpers
  claim identical(@symbols, old @symbols)
  claim is_sure_of_unused(old self, self, arrivals)
  claim every arrival in arrivals {
    every build in arrival.builds { is_recorded(self, build) }
  }

  // Each dump that arrived is listed, unmarked, under a path at which it did.
  claim every arrival in arrivals {
    @members.get(arrival.digest) is some(member)
      and arrived_at(arrivals, arrival.digest, member.path)
      and not member.is_replaced
  }

  claim every digest, member in old @members { follows(arrivals, digest, member, @members[digest]) }

  // Finding known dumps again doesn't change which groups are new.
  claim if every arrival in arrivals { (old @members).has(arrival.digest) } {
    @first_new_group == old @first_new_group and @founders == old @founders
  }

  // A signature is never put with a founder that's unlike it, or that crashed in another function.
  claim every position in old @signatures.size..@signatures.size {
    spec founder = @founders[@signatures.value_at(position)]
    between(@signatures.key_at(position), founder) <= max_similar
      and @signatures.key_at(position).first() == founder.first()
  } by {
    is_like_its_founder(@founders, @signatures, position)
  }

  // Nothing else is added, and a dump is filed under its own signature.
  claim every digest, member in @members {
    (old @members).has(digest) or any arrival in arrivals {
      arrival.digest == digest
        and arrival.signature == @signatures.key_at(member.signature_position)
    }
  }

  claim every position in old @signatures.size..@signatures.size {
    any arrival in arrivals { arrival.signature == @signatures.key_at(position) }
  }

  @record_builds(arrivals)
  @follow_files(arrivals)

  commonest = @commonest_first(arrivals)
  if not commonest.is_empty() { @first_new_group = @founders.size }

  var index = Index()
  for group, founder in @founders {
    invariant index.added == @founders[..group]

    index.add(founder)
  }

  // The commonest form of a crash makes the best founder, so it gets the first chance to be one.
  for signature in commonest {
    invariant index.added == @founders and places_well(old self, self)

    _ = @place(signature, edit index)
  }

  for arrival in arrivals {
    invariant index.added == @founders and places_well(old self, self)
    invariant every other in arrivals {
      if @members.get(other.digest) is some(member) {
        arrived_at(arrivals, other.digest, member.path) and not member.is_replaced
      }
    }

    if @members.has(arrival.digest) { continue }
    signature_position = @place(arrival.signature, edit index)
    @members[arrival.digest] = Member {
      path: arrival.path,
      fault: arrival.fault,
      signature_position,
    }
  }
}
