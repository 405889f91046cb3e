// The rules for giving a build a map, or another one.

part of catalog

// A build's map changes, or it gains one, only if that can't have changed how a dump was sorted. A
// used map stays used, and an unnamed build stays unnamed.
spec fn keeps_names(before: Catalog, after: Catalog) -> Bool {
  symbols.extends(before.symbols, after.symbols)
    and (every build in before.unnamed { after.unnamed.has(build) })
    and (every build, _ in before.symbols.maps {
      before.is_map_used.get(build) != true or after.is_map_used.get(build) == true
    })
    and (before.members.is_empty() or after.knows_builds == before.knows_builds)
    and every build, _ in after.symbols.maps {
      symbols.keeps_map(before.symbols, after.symbols, build) or may_take_map(before, build)
    }
}

// A map that the build has must be known to have played no part in sorting. If it has none, it
// can't be unnamed, its module can't have a helper that's given by offset, and the dumps' builds
// have to be known.
spec fn may_take_map(sorted: Catalog, build: Build) -> Bool {
  if sorted.symbols.maps.has(build) {
    sorted.members.is_empty()
      or sorted.is_map_used.get(build) == false
      or signature.skips_module(build.module, sorted.helpers)
  } else {
    not sorted.unnamed.has(build)
      and (sorted.members.is_empty() or sorted.knows_builds)
      and every helper in sorted.helpers {
        helper.module != build.module or helper.code is not :offset(_)
      }
  }
}

pub table Unmappable | message: Str {
  other_functions    | "it already has a map with other functions"
  unknown_builds     | "the catalog holds dumps from before it recorded their builds"
  unnamed            | "its dumps have been sorted without a map"
  offset_helper      | "its module has a helper that's given by offset"
  given_twice        | "it's given twice, with other functions"
  used               | "its dumps have been sorted with the map that it has"
  maybe_used         | maybe_used_advice
}

const maybe_used_advice = "its map may be in use. To find out, add only the dumps that the catalog "
  + "already holds, all in one `add`. A new dump may make the map final. If one that it holds is "
  + "gone, it takes a new catalog"

// Giving a map again can't make one that may be in use pass for unused.
spec fn keeps_uses(before: Catalog, after: Catalog) -> Bool {
  every build, _ in before.symbols.maps {
    after.is_map_used.get(build) == before.is_map_used.get(build)
  }
}

pub fn Catalog.add_map(edit self, map: BuildMap) fails Unmappable {
  claim identical(self, Catalog { ..old self, symbols: @symbols, is_map_used: @is_map_used })
  claim keeps_uses(old self, self)
  claim if succeeds { @symbols.maps.has(map.build) }
  claim every build, _ in (old @symbols).maps { symbols.keeps_map(old @symbols, @symbols, build) }

  if @symbols.maps.has(map.build) {
    if @symbols.has_map(map) { return }
    fail :other_functions
  }

  @check_new_map(map.build)
  @symbols.put(map)
  @is_map_used[map.build] = false
}

// Refuses to give the build a new map if its dumps were sorted with other names, or with none. The
// same crash could then land in a second group.
fn Catalog.check_new_map(self, build: Build) fails Unmappable {
  claim succeeds == may_take_map(self, build)

  match @standing(build) {
    :unseen if @has_offset_helper(build.module) => fail :offset_helper
    :unseen | :map_unused => {}
    :unnamed => fail :unnamed
    :maybe_unnamed => fail :unknown_builds
    :map_used | :map_maybe_used if signature.skips_module(build.module, @helpers) => {}
    :map_used => fail :used
    :map_maybe_used => fail :maybe_used
  }
}

pub type BadReplacement = unmappable(Build, Unmappable) | loses_helper(Helper)

// Gives each build its map, in place of any that it has.
pub fn Catalog.replace_maps(edit self, maps: [BuildMap]) fails BadReplacement {
  claim if fails { identical(self, old self) }
  claim identical(self, Catalog { ..old self, symbols: @symbols, is_map_used: @is_map_used })
  claim keeps_uses(old self, self)
  claim every build: Build {
    maps.any(map => map.build == build) or symbols.keeps_map(old @symbols, @symbols, build)
  }

  claim if succeeds {
    every helper in @helpers {
      if helper.code is :name(name) { @symbols.has_function(helper.module, name) }
    }
  }

  var corrected = copy @symbols, given = Set<Build>(), changed = List<Build>()
  for map in maps {
    invariant symbols.extends(@symbols, corrected)
    invariant every build: Build {
      changed.has(build) or symbols.keeps_map(@symbols, corrected, build)
    }

    is_first = given.add(map.build)
    if corrected.has_map(map) { continue }
    if not is_first { fail :unmappable(map.build, :given_twice) }
    corrected.put(map)
    changed.push(map.build)
  }

  // This waits for all of the maps, since a helper may move from one build to another.
  for helper in @helpers {
    if helper.code is :name(name) and not corrected.has_function(helper.module, name) {
      fail :loses_helper(helper)
    }
  }

  for at, build in changed {
    invariant every done in changed[..at] { may_take_map(self, done) }

    @check_new_map(build) catch problem { fail :unmappable(build, problem) }
  }

  for build in changed {
    if not @symbols.maps.has(build) { @is_map_used[build] = false }
  }

  @symbols = corrected
}
