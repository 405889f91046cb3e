// The rules for a catalog's helpers.

part of catalog

pub type BadHelper =
  | not_in_a_map(Helper)
  | offset_in_mapped_module(Helper)
  | fixed(kept: List<Helper>)

// Takes these helpers, or refuses them. Asking for none keeps those that it has. Once there's a
// dump they're fixed, since with others the same crash could land in a second group.
pub fn Catalog.offer_helpers(edit self, asked: [Helper]) fails BadHelper {
  claim if succeeds {
    every helper in asked {
      helper.code is not :offset(_) or not @symbols.has_module(helper.module)
    }
  }

  // No helper is ignored without a word.
  claim if succeeds and not asked.is_empty() {
    every helper: Helper { @helpers.has(helper) == asked.has(helper) }
  }

  for helper in asked {
    if helper.code is :name(name) and not @symbols.has_function(helper.module, name) {
      fail :not_in_a_map(helper)
    }

    if helper.code is :offset(_) and @symbols.has_module(helper.module) {
      fail :offset_in_mapped_module(helper)
    }
  }

  if asked.is_empty() { return }
  if @members.is_empty() {
    @helpers = asked
  } else if Set.of(asked) != Set.of(@helpers) {
    fail :fixed(@helpers)
  }
}

fn Catalog.has_offset_helper(self, module: ModuleName) -> Bool {
  @helpers.any(helper => helper.module == module and helper.code is :offset(_))
}
