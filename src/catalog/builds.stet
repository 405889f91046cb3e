// Records what the sorted dumps rely on of each build.

part of catalog

// All that's known of how a build's dumps were sorted.
pub type Standing =
  | unseen          // It has no map, and no sorted dump needed one.
  | unnamed         // A dump was sorted without a map for it.
  | maybe_unnamed   // It has no map, and the first dumps came before builds were recorded.
  | map_unused      // It has a map, and no sorted dump calls it.
  | map_used        // It has a map, and a sorted dump calls it.
  | map_maybe_used  // Its map came before uses were recorded, and no add has read every dump since.

pub fn Catalog.standing(self, build: Build) -> Standing {
  if @symbols.maps.has(build) {
    if @members.is_empty() { return :map_unused }
    is_used = @is_map_used.get(build) else return :map_maybe_used
    return if is_used { :map_used } else { :map_unused }
  }

  if not @members.is_empty() and not @knows_builds { return :maybe_unnamed }
  if @unnamed.has(build) { :unnamed } else { :unseen }
}

spec fn is_recorded(sorted: Catalog, build: Build) -> Bool {
  if sorted.symbols.maps.has(build) {
    sorted.is_map_used.get(build) == true
  } else {
    sorted.unnamed.has(build)
  }
}

// A map is only found to be unused by reading every dump.
spec fn is_sure_of_unused(before: Catalog, after: Catalog, arrivals: [Arrival]) -> Bool {
  every build: Build {
    if after.is_map_used.get(build) == false and before.is_map_used.get(build) != false {
      every digest, _ in before.members {
        any arrival in arrivals { arrival.digest == digest }
      }
    }
  }
}

fn Catalog.record_builds(edit self, arrivals: [Arrival]) {
  claim identical(self, Catalog {
    ..old self,
    unnamed: @unnamed,
    knows_builds: @knows_builds,
    is_map_used: @is_map_used,
  })

  claim every arrival in arrivals {
    every build in arrival.builds { is_recorded(self, build) }
  }

  claim is_sure_of_unused(old self, self, arrivals)

  if @members.is_empty() { @knows_builds = true }
  @settle_doubtful_maps(arrivals)
  for arrival in arrivals {
    for build in arrival.builds {
      if @symbols.maps.has(build) { @is_map_used[build] = true } else { @unnamed.add(build) }
    }
  }
}

// Once every dump has been read again, a map that may be in use is only so if one of them calls it.
fn Catalog.settle_doubtful_maps(edit self, arrivals: [Arrival]) {
  claim identical(self, Catalog { ..old self, is_map_used: @is_map_used })
  claim is_sure_of_unused(old self, self, arrivals)

  if @symbols.maps.all((build, _) => @is_map_used.has(build)) or not @are_all_in(arrivals) {
    return
  }

  for build, _ in @symbols.maps {
    if not @is_map_used.has(build) { @is_map_used[build] = false }
  }
}

// No dump has been sorted with a build's first map.
fn Catalog.record_first_maps(edit self, changes: MapChanges) {
  for build, _ in changes {
    if not @symbols.maps.has(build) { @is_map_used[build] = false }
  }
}

// Returns true if each of the catalog's dumps has arrived again.
fn Catalog.are_all_in(self, arrivals: [Arrival]) -> Bool {
  claim if result {
    every digest, _ in @members {
      any arrival in arrivals { arrival.digest == digest }
    }
  }

  arrived = Set.of(arrivals.map(arrival => arrival.digest))
  @members.all((digest, _) => arrived.has(digest))
}

// Returns each build that the dumps would make unnamed though its module has a map, with the path
// of the first dump that would.
pub fn Catalog.forgotten_maps(self, arrivals: [Arrival]) -> Map<Build, Text> {
  var forgotten = Map<Build, Text>(), seen = Set<Build>()
  for arrival in arrivals {
    for build in arrival.builds {
      if seen.has(build) { continue }
      seen.add(build)
      if @standing(build) is :unseen and @symbols.has_module(build.module) {
        forgotten[build] = arrival.path
      }
    }
  }

  forgotten
}
