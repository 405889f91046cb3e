// The rules for giving a build a map, or another one.

part of catalog

// A build's map changes, or it gains one, only if that can't have changed how a dump was sorted. A
// used map stays used, and an unnamed build stays unnamed.
spec fn keeps_names(before: Catalog, after: Catalog) -> Bool {
  symbols.extends(before.symbols, after.symbols)
    and (every build in before.unnamed { after.unnamed.has(build) })
    and (every build, _ in before.symbols.maps {
      before.is_map_used.get(build) != true or after.is_map_used.get(build) == true
    })
    and (before.members.is_empty() or after.knows_builds == before.knows_builds)
    and every build, _ in after.symbols.maps {
      symbols.keeps_map(before.symbols, after.symbols, build) or may_take_map(before, build)
    }
}

// A map that the build has must be known to have played no part in sorting. If it has none, it
// can't be unnamed, its module can't have a helper that's given by offset, and the dumps' builds
// have to be known.
spec fn may_take_map(sorted: Catalog, build: Build) -> Bool {
  if sorted.symbols.maps.has(build) {
    sorted.members.is_empty()
      or sorted.is_map_used.get(build) == false
      or signature.skips_module(build.module, sorted.helpers)
  } else {
    not sorted.unnamed.has(build)
      and (sorted.members.is_empty() or sorted.knows_builds)
      and every helper in sorted.helpers {
        helper.module != build.module or helper.code is not :offset(_)
      }
  }
}

pub table Unmappable | message: Str {
  other_functions    | "it already has a map with other functions"
  unknown_builds     | "the catalog holds dumps from before it recorded their builds"
  unnamed            | "its dumps have been sorted without a map"
  offset_helper      | "its module has a helper that's given by offset"
  given_twice        | "it's given twice, with other functions"
  used               | "its dumps have been sorted with the map that it has"
  maybe_used         | maybe_used_advice
}

const maybe_used_advice = "its map may be in use. To find out, add only the dumps that the catalog "
  + "already holds, all in one `add`. A new dump may make the map final. If one that it holds is "
  + "gone, it takes a new catalog"

// Giving a map again can't make one that may be in use pass for unused.
spec fn keeps_uses(before: Catalog, after: Catalog) -> Bool {
  every build, _ in before.symbols.maps {
    after.is_map_used.get(build) == before.is_map_used.get(build)
  }
}

pub type BadMaps = unmappable(Build, Unmappable) | loses_helper(Helper)

// Gives each build its map, or refuses them all. Only a replacement may change a map that's there.
pub fn Catalog.take_maps(edit self, maps: [BuildMap], is_replacing: Bool) fails BadMaps {
  claim if fails { identical(self, old self) }
  claim identical(self, Catalog { ..old self, symbols: @symbols, is_map_used: @is_map_used })
  claim keeps_uses(old self, self)
  claim if succeeds {
    every map in maps { @symbols.maps.has(map.build) }
  }

  claim every build: Build {
    maps.any(map => map.build == build) or symbols.keeps_map(old @symbols, @symbols, build)
  }

  claim if not is_replacing {
    every build, _ in (old @symbols).maps { symbols.keeps_map(old @symbols, @symbols, build) }
  }

  claim if succeeds and is_replacing {
    every helper in @helpers {
      if helper.code is :name(name) { @symbols.has_function(helper.module, name) }
    }
  }

  changes = @changes_in(maps, is_replacing)

  // This waits for all of the maps, since a helper may move from one build to another. A lost
  // helper is named before a map that's fixed.
  if is_replacing {
    @check_helpers_stay_mapped(changes)
    for build, _ in changes {
      invariant every done, _ in changes { _rest.has(done) or may_take_map(self, done) }

      @check_may_take_map(build)
    }
  }

  prove every build, _ in changes { may_take_map(self, build) }

  @record_first_maps(changes)
  @symbols.put_all(changes)
}

// Returns the maps that differ from what their builds have. Unless they're replacements, each is
// judged in its turn, so that the first to be refused is named.
fn Catalog.changes_in(self, maps: [BuildMap], is_replacing: Bool) -> MapChanges fails BadMaps {
  from maps
  claim if succeeds {
    every map in maps { result.has(map.build) or @symbols.maps.has(map.build) }
  }

  claim if succeeds {
    every build, _ in result {
      maps.any(map => map.build == build)
        and (is_replacing or (not @symbols.maps.has(build) and may_take_map(self, build)))
    }
  }

  var given = MapChanges(), changes = MapChanges()
  for at, map in maps {
    invariant every done in maps[..at] { given.has(done.build) }
    invariant every build, _ in given { changes.has(build) or @symbols.maps.has(build) }

    if given.get(map.build) is some(earlier) {
      if earlier == map.functions { continue }
      fail :unmappable(map.build, if is_replacing { :given_twice } else { :other_functions })
    }

    given[map.build] = map.functions
    if @symbols.has_map(map) { continue }
    if not is_replacing {
      if @symbols.maps.has(map.build) { fail :unmappable(map.build, :other_functions) }
      @check_may_take_map(map.build)
    }

    changes[map.build] = map.functions
  }

  changes
}

fn Catalog.check_may_take_map(self, build: Build) fails BadMaps {
  claim succeeds == may_take_map(self, build)

  if @obstacle_to_map(build) is some(problem) { fail :unmappable(build, problem) }
}

// A build's names can't change if its dumps were sorted with others, or with none. The same crash
// could then land in a second group.
fn Catalog.obstacle_to_map(self, build: Build) -> Unmappable? {
  match @standing(build) {
    :unseen if @has_offset_helper(build.module) => :offset_helper
    :unseen | :map_unused => none
    :unnamed => :unnamed
    :maybe_unnamed => :unknown_builds
    :map_used | :map_maybe_used if signature.skips_module(build.module, @helpers) => none
    :map_used => :used
    :map_maybe_used => :maybe_used
  }
}
