// Records what the sorted dumps rely on of each build.

part of catalog

spec fn is_recorded(sorted: Catalog, build: Build) -> Bool {
  if sorted.symbols.maps.has(build) {
    sorted.is_map_used.get(build) == true
  } else {
    sorted.unnamed.has(build)
  }
}

// A map is only found to be unused by reading every dump.
spec fn is_sure_of_unused(before: Catalog, after: Catalog, arrivals: [Arrival]) -> Bool {
  every build: Build {
    if after.is_map_used.get(build) == false and before.is_map_used.get(build) != false {
      every digest, _ in before.members {
        any arrival in arrivals { arrival.digest == digest }
      }
    }
  }
}

fn Catalog.record_builds(edit self, arrivals: [Arrival]) {
  claim identical(self, Catalog { ..old self, unnamed: @unnamed, is_map_used: @is_map_used })
  claim every arrival in arrivals {
    every build in arrival.builds { is_recorded(self, build) }
  }

  claim is_sure_of_unused(old self, self, arrivals)

  if @symbols.maps.any((build, _) => not @is_map_used.has(build)) and @are_all_in(arrivals) {
    for build, _ in @symbols.maps {
      if not @is_map_used.has(build) { @is_map_used[build] = false }
    }
  }

  for arrival in arrivals {
    for build in arrival.builds {
      if @symbols.maps.has(build) { @is_map_used[build] = true } else { @unnamed.add(build) }
    }
  }
}

// Returns true if each of the catalog's dumps has arrived again.
fn Catalog.are_all_in(self, arrivals: [Arrival]) -> Bool {
  arrived = Set.of(arrivals.map(arrival => arrival.digest))
  @members.all((digest, _) => arrived.has(digest))
}

// Returns each build that the dumps would make unnamed though its module has a map, with the path
// of the first dump that would.
pub fn Catalog.forgotten_maps(self, arrivals: [Arrival]) -> Map<Build, Text> {
  var forgotten = Map<Build, Text>(), seen = Set<Build>()
  for arrival in arrivals {
    for build in arrival.builds {
      if @unnamed.has(build) or seen.has(build) { continue }
      seen.add(build)
      if not @symbols.maps.has(build) and @symbols.has_module(build.module) {
        forgotten[build] = arrival.path
      }
    }
  }

  forgotten
}
