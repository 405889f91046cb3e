// The rules for a catalog's helpers.

part of catalog

pub type BadHelper = not_in_a_map(Helper) | offset_in_mapped_module(Helper)

// Once there's a dump, the helpers are fixed. With others, the same crash could land in a second
// group.
pub fn Catalog.offer_helpers(edit self, asked: [Helper]) fails BadHelper {
  claim if succeeds {
    every helper in asked {
      helper.code is not :offset(_) or not @symbols.has_module(helper.module)
    }
  }

  for helper in asked {
    if helper.code is :name(name) and not @symbols.has_function(helper.module, name) {
      fail :not_in_a_map(helper)
    }

    if helper.code is :offset(_) and @symbols.has_module(helper.module) {
      fail :offset_in_mapped_module(helper)
    }
  }

  if @members.is_empty() and not asked.is_empty() { @helpers = asked }
}

fn Catalog.has_offset_helper(self, module: ModuleName) -> Bool {
  @helpers.any(helper => helper.module == module and helper.code is :offset(_))
}
