// Keeps each dump's path and its mark up to date, as its file is moved or replaced.

part of catalog

spec fn arrived_at(arrivals: [Arrival], digest: Digest, path: Str) -> Bool {
  any arrival in arrivals { arrival.digest == digest and arrival.path == path }
}

// A dump that arrived keeps its path if it was there, and otherwise takes the first that it was at.
spec fn found_path(arrivals: [Arrival], digest: Digest, listed: Str) -> Str? {
  if arrived_at(arrivals, digest, listed) { return listed }
  arrivals[try arrivals.find_where(arrival => arrival.digest == digest)].path
}

// A dump that didn't arrive keeps its path and any mark, and is marked if another was at that path.
spec fn follows(arrivals: [Arrival], digest: Digest, before: Member, after: Member) -> Bool {
  if found_path(arrivals, digest, before.path) is some(path) {
    after.path == path and not after.is_replaced
  } else {
    after.path == before.path
      and after.is_replaced
        == (before.is_replaced or arrivals.any(arrival => arrival.path == before.path))
  }
}

// Moves each known dump to where it was found, or marks it if only another was found in its place.
fn Catalog.follow_files(edit self, arrivals: [Arrival]) {
  claim identical(self, Catalog { ..old self, members: @members })
  claim @members.size == old @members.size
  claim every digest, _ in @members { (old @members).has(digest) }
  claim every digest, member in old @members { follows(arrivals, digest, member, @members[digest]) }
  claim every arrival in arrivals {
    if @members.get(arrival.digest) is some(member) {
      arrived_at(arrivals, arrival.digest, member.path) and not member.is_replaced
    }
  } by {
    if (old @members).get(arrival.digest) is some(was) {
      prove found_path(arrivals, arrival.digest, was.path) is some(path)
        and arrived_at(arrivals, arrival.digest, path)
      prove follows(arrivals, arrival.digest, was, @members[arrival.digest])
    }
  }

  var found_at = Map<Digest, Str>(), occupied = Set<Str>()
  for at, arrival in arrivals {
    spec done = arrivals[..at]

    invariant every path: Text { occupied.has(path) == done.any(other => other.path == path) }
    invariant every digest, member in @members {
      found_at.get(digest) == found_path(done, digest, member.path)
    }

    occupied.add(arrival.path)
    known = @members.get(arrival.digest) else continue
    if arrival.path == known.path or not found_at.has(arrival.digest) {
      found_at[arrival.digest] = arrival.path
    }
  }

  for digest, edit member in @members {
    if found_at.get(digest) is some(path) {
      member.path = path
      member.is_replaced = false
    } else if occupied.has(member.path) {
      member.is_replaced = true
    }
  }
}
