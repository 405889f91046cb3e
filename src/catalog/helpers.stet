// The rules for a catalog's helpers.

part of catalog

pub type BadHelper =
  | not_in_a_map(Helper)
  | offset_in_mapped_module(Helper)
  | fixed(kept: List<Helper>)

// Takes these helpers, or refuses them. Asking for none keeps those that it has. Once there's a
// dump they're fixed, since with others the same crash could land in a second group.
pub fn Catalog.offer_helpers(edit self, asked: [Helper]) fails BadHelper {
  claim if succeeds {
    every helper in asked {
      helper.code is not :offset(_) or not @symbols.has_module(helper.module)
    }
  }

  // No helper is ignored without a word.
  claim if succeeds and not asked.is_empty() {
    every helper: Helper { @helpers.has(helper) == asked.has(helper) }
  }

  for helper in asked {
    if helper.code is :name(name) and not @symbols.has_function(helper.module, name) {
      fail :not_in_a_map(helper)
    }

    if helper.code is :offset(_) and @symbols.has_module(helper.module) {
      fail :offset_in_mapped_module(helper)
    }
  }

  if asked.is_empty() { return }
  if @members.is_empty() {
    @helpers = asked
  } else if Set.of(asked) != Set.of(@helpers) {
    fail :fixed(@helpers)
  }
}

// Returns the helpers to look for in the calls of the next dumps. That's slow, and only a catalog's
// first dumps need it.
pub fn Catalog.helpers_to_watch(self) -> List<Helper> {
  if @members.is_empty() { @helpers } else { [] }
}

// Returns the helpers that these dumps would fix for good, though they match none of their calls.
pub fn Catalog.idle_helpers(self, arrivals: [Arrival]) -> Set<Helper> {
  claim every helper: Helper {
    result.has(helper)
      == (@members.is_empty()
        and not arrivals.is_empty()
        and @helpers.has(helper)
        and not helper.is_built_in()
        and every arrival in arrivals { not arrival.helpers_called.has(helper) })
  }

  if arrivals.is_empty() { return Set() }
  var called = Set<Helper>()
  for arrival in arrivals { called.extend(arrival.helpers_called) }
  Set.of(@helpers_to_watch().filter(helper => not called.has(helper) and not helper.is_built_in()))
}

spec fn is_named_in(changes: MapChanges, helper: Helper) -> Bool {
  helper.code is :name(name) and any build, functions in changes {
    build.module == helper.module and any _, given in functions { given == name }
  }
}

// Refuses changes that would leave a named helper in none of the maps.
fn Catalog.check_helpers_stay_mapped(self, changes: MapChanges) fails BadMaps {
  claim if succeeds {
    every helper in @helpers {
      if helper.code is :name(name) {
        is_named_in(changes, helper) or @symbols.has_function_outside(changes, helper.module, name)
      }
    }
  }

  given = @helpers_named_in(changes)
  for helper in @helpers {
    :name(name) = helper.code else continue
    if not given.has(helper) and not @symbols.has_function_outside(changes, helper.module, name) {
      fail :loses_helper(helper)
    }
  }
}

// Returns each function in the changes that has a helper's name. This goes through them just once,
// since comparing each helper with every name is slow.
fn Catalog.helpers_named_in(self, changes: MapChanges) -> Set<Helper> {
  claim every helper in result { is_named_in(changes, helper) }

  var names = Set<Str>(), found = Set<Helper>()
  for helper in @helpers {
    if helper.code is :name(name) { names.add(name) }
  }

  for build, functions in changes {
    for _, name in functions {
      if names.has(name) {
        found.add(Helper { module: build.module, code: :name(name) })
      }
    }
  }

  found
}

fn Catalog.has_offset_helper(self, module: ModuleName) -> Bool {
  @helpers.any(helper => helper.module == module and helper.code is :offset(_))
}
