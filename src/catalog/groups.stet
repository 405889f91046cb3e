// Decides which group a signature is in.
//
// A group is measured from its founder, the signature that started it, and a signature's group is
// decided once, when it's first seen. Nothing is ever decided again, so the groups only grow.

part of catalog

// Each new signature is well placed, and each one that was still is. That isn't a claim on the
// type, which would be tested on every pair whenever a catalog was read.
spec fn places_well(before: Catalog, after: Catalog) -> Bool {
  every position in 0..after.signatures.size {
    if position >= before.signatures.size
        or is_well_placed(before.founders, before.signatures, position) {
      is_well_placed(after.founders, after.signatures, position)
    }
  }
}

// Of the groups that were there when it came, the signature at this position joined the closest
// similar one, and the oldest if there was a tie. It founded a group only if none was similar.
spec fn is_well_placed(
  founders: [Signature],
  signatures: Map<Signature, Size>,
  position: Int,
) -> Bool {
  require 0 <= position < signatures.size

  (signature, group) = (signatures.key_at(position), signatures.value_at(position))
  founder = founders.get(group) else return false
  if founder == signature {
    return every other in founders {
      if came_before(signatures, other, position) { between(signature, other) > max_similar }
    }
  }

  least = between(signature, founder)
  came_before(signatures, founder, position)
    and least <= max_similar
    and every other_group, other in founders {
      if came_before(signatures, other, position) {
        least < between(signature, other)
          or (least == between(signature, other) and group <= other_group)
      }
    }
}

spec fn came_before(signatures: Map<Signature, Size>, signature: Signature, position: Int) -> Bool {
  signatures.position(signature) is some(at) and at < position
}

// Returns the signatures of the dumps that aren't in the catalog yet. Ties go by the signatures
// themselves, so that the groups don't depend on the names or the order of the files.
fn Catalog.commonest_first(self, arrivals: [Arrival]) -> List<Signature> {
  claim every signature in result {
    any arrival in arrivals { arrival.signature == signature }
  }

  claim if every arrival in arrivals { @members.has(arrival.digest) } { result.is_empty() }

  var seen = Set<Digest>(), counts = Map<Signature, Int>()
  for arrival in arrivals {
    if @members.has(arrival.digest) or seen.has(arrival.digest) { continue }
    seen.add(arrival.digest)
    counts.increment(arrival.signature)
  }

  var counted = counts.into_list()
  counted.sort_with((a, b) => a.1 > b.1 or (a.1 == b.1 and @symbols.is_before(a.0, b.0)))
  counted.map(((signature, _)) => signature)
}

// Gives a signature a group unless it has one, and returns its position in `signatures`.
fn Catalog.place(edit self, signature: Signature, edit founder_index: Index) -> Size {
  require founder_index.size() == @founders.size
  proved require founder_index.added == @founders
  claim founder_index.size() == @founders.size
  claim founder_index.added == @founders
  claim result < @signatures.size and @signatures.key_at(result) == signature
  claim identical(@members, old @members)

  if @signatures.position(signature) is some(known) { return known }

  group = founder_index.nearest(signature) else @founders.size
  if group == @founders.size {
    @founders.push(signature)
    founder_index.add(signature)
  }

  @signatures[signature] = group
  @signatures.size - 1
}

proof fn is_like_its_founder(
  founders: [Signature],
  signatures: Map<Signature, Size>,
  position: Int,
) {
  require 0 <= position < signatures.size, is_well_placed(founders, signatures, position)
  claim between(signatures.key_at(position), founders[signatures.value_at(position)]) <= max_similar
  claim signatures.key_at(position).first() == founders[signatures.value_at(position)].first()

  spec signature = signatures.key_at(position)
  spec founder = founders[signatures.value_at(position)]
  distance.same_stack_is_nearest(signature)
  if signature.first() != founder.first() { distance.other_faults_are_far(signature, founder) }
}
