// What a signature ignores, and what it keeps.

part of signature

// Two dumps have one signature if the second has the first's modules at other `bases`, in any
// order, and its calls have moved with their modules.
pub proof fn ignores_load_addresses(
  a: Dump,
  b: Dump,
  helpers: [Helper],
  known: Symbols,
  bases: [u32],
) {
  require a.fault == b.fault, a.calls.size == b.calls.size
  require modules.is_moved(a.loaded, b.loaded, bases)
  require every i in 0..a.calls.size {
    modules.moves_along(a.calls[i], a.loaded, b.calls[i], b.loaded, bases)
  }

  claim of(a, helpers, known) == of(b, helpers, known)

  // Each call's offset in its module is the same, since the two moved by the same amount.
  prove every i in 0..a.calls.size {
    a.loaded.locate(a.calls[i]) == b.loaded.locate(b.calls[i])
  } by {
    // This is the same fact for one address.
    modules.moving_keeps_location(a.calls[i], a.loaded, b.calls[i], b.loaded, bases)
  }

  depends_only_on_frames(a, b, helpers, known)
}

// Two dumps have one signature if each call is to the same offset in the same build.
pub proof fn depends_only_on_frames(a: Dump, b: Dump, helpers: [Helper], known: Symbols) {
  require a.fault == b.fault, a.calls.size == b.calls.size
  require every i in 0..a.calls.size { a.loaded.locate(a.calls[i]) == b.loaded.locate(b.calls[i]) }
  claim of(a, helpers, known) == of(b, helpers, known)

  same_telling_frames(a.calls, a.loaded, known, b.calls, b.loaded, known, helpers)
}

// Two dumps have one signature if each call is to a function of the same name, in a module of the
// same name, whatever their builds.
pub proof fn ignores_builds(a: Dump, b: Dump, helpers: [Helper], known: Symbols) {
  require a.fault == b.fault, a.calls.size == b.calls.size
  require every i in 0..a.calls.size {
    a.loaded.locate(a.calls[i]) is some(x)
      and b.loaded.locate(b.calls[i]) is some(y)
      and x.build.module == y.build.module
      and known.maps.get(x.build) is some(x_map)
      and known.maps.get(y.build) is some(y_map)
      and x_map.has(x.offset)
      and x_map.get(x.offset) == y_map.get(y.offset)
  }

  claim of(a, helpers, known) == of(b, helpers, known)

  same_telling_frames(a.calls, a.loaded, known, b.calls, b.loaded, known, helpers)
}

// The maps that a catalog takes after it has sorted a dump don't change that dump's signature. What
// this requires is what the catalog's `keeps_names` allows.
pub proof fn ignores_later_maps(crash: Dump, helpers: [Helper], before: Symbols, after: Symbols) {
  require symbols.extends(before, after)
  require every address in crash.calls {
    if relied_on(address, crash.loaded, helpers, before) is some(build) {
      symbols.keeps_map(before, after, build) or skips_module(build.module, helpers)
    }
  }

  require every helper in helpers {
    (if helper.code is :name(name) { before.numbers.has(name) }) and every build, _ in after.maps {
      before.maps.has(build) or helper.module != build.module or helper.code is not :offset(_)
    }
  }

  claim of(crash, helpers, before) == of(crash, helpers, after)

  same_telling_frames(crash.calls, crash.loaded, before, crash.calls, crash.loaded, after, helpers)
}

proof fn same_telling_frames(
  a: [u32],
  a_loaded: ModuleTable,
  a_known: Symbols,
  b: [u32],
  b_loaded: ModuleTable,
  b_known: Symbols,
  helpers: [Helper],
) {
  require a.size == b.size
  require every i in 0..a.size {
    telling_frame(a[i], a_loaded, helpers, a_known)
      == telling_frame(b[i], b_loaded, helpers, b_known)
  }

  claim a.filter_map(address => telling_frame(address, a_loaded, helpers, a_known))
    == b.filter_map(address => telling_frame(address, b_loaded, helpers, b_known))

  if a.size > 0 {
    same_telling_frames(
      a[..a.size - 1],
      a_loaded,
      a_known,
      b[..b.size - 1],
      b_loaded,
      b_known,
      helpers,
    )
  }
}

// Two dumps have one signature if one of them went once more around some cycle of calls.
pub proof fn ignores_recursion_depth(
  a: Dump,
  b: Dump,
  helpers: [Helper],
  known: Symbols,
  inner: [u32],
  cycle: [u32],
  outer: [u32],
) {
  require a.fault == b.fault, a.loaded == b.loaded
  require a.calls == inner + cycle + outer, b.calls == inner + cycle + cycle + outer
  claim of(a, helpers, known) == of(b, helpers, known)

  spec kept_inner = inner.filter_map(address => telling_frame(address, a.loaded, helpers, known))
  spec kept_cycle = cycle.filter_map(address => telling_frame(address, a.loaded, helpers, known))
  spec kept_outer = outer.filter_map(address => telling_frame(address, a.loaded, helpers, known))
  recursion.loop_free_ignores_depth(kept_inner, kept_cycle, kept_outer)
  recursion.repeat_free_ignores_depth(kept_inner, kept_cycle, kept_cycle + kept_outer)
}

// A crash inside a recursion has the signature of the same crash at no depth at all. `function`
// called itself by way of `detour`, which may be many turns, and needn't repeat.
// - It leaves out a `function` that's skipped, and a detour through one that's running further out.
pub proof fn ignores_recursion(
  a: Dump,
  b: Dump,
  helpers: [Helper],
  known: Symbols,
  inner: [u32],
  function: u32,
  detour: [u32],
  outer: [u32],
) {
  require a.fault == b.fault, a.fault is not :stack_overflow, a.loaded == b.loaded
  require a.calls == inner + [function] + outer
  require b.calls == inner + [function] + detour + [function] + outer
  require telling_frame(function, a.loaded, helpers, known) is not none
  require every frame in kept(detour, a.loaded, helpers, known) {
    frame == telling_frame(function, a.loaded, helpers, known)
      or not kept(outer, a.loaded, helpers, known).has(frame)
  }

  claim of(a, helpers, known) == of(b, helpers, known)

  spec kept_inner = kept(inner, a.loaded, helpers, known)
  spec kept_detour = kept(detour, a.loaded, helpers, known)
  spec kept_outer = kept(outer, a.loaded, helpers, known)
  if telling_frame(function, a.loaded, helpers, known) is some(frame) {
    prove kept([function], a.loaded, helpers, known) == [frame]
    prove kept(a.calls, a.loaded, helpers, known) == kept_inner + [frame] + kept_outer
    prove kept(b.calls, a.loaded, helpers, known)
      == kept_inner + [frame] + kept_detour + [frame] + kept_outer
    recursion.loop_free_ignores_detour(kept_inner, frame, kept_detour, kept_outer)
  }
}

// Two overflows have one signature wherever in their cycle they were cut off. `outer` goes as far
// as the end of the first turn, and each dump then goes on through those functions in its own way.
pub proof fn ignores_where_overflow_ended(
  a: Dump,
  b: Dump,
  helpers: [Helper],
  known: Symbols,
  inner: [u32],
  a_turns: [u32],
  b_turns: [u32],
  outer: [u32],
) {
  require a.fault is :stack_overflow, b.fault is :stack_overflow, a.loaded == b.loaded
  require a.calls == inner + a_turns + outer, b.calls == inner + b_turns + outer
  require every address in a_turns { outer.has(address) }
  require every address in b_turns { outer.has(address) }
  claim of(a, helpers, known) == of(b, helpers, known)

  spec kept_inner = kept(inner, a.loaded, helpers, known)
  spec kept_outer = kept(outer, a.loaded, helpers, known)
  recursion.repeat_free_ignores_depth(
    kept_inner,
    kept(a_turns, a.loaded, helpers, known),
    kept_outer,
  )
  recursion.repeat_free_ignores_depth(
    kept_inner,
    kept(b_turns, a.loaded, helpers, known),
    kept_outer,
  )
}

// The lemmas above would hold if every dump had one signature. This one says that nothing but
// recursion is folded away.
pub proof fn keeps_other_calls(crash: Dump, helpers: [Helper], known: Symbols) {
  require recursion.has_no_repeats(kept(crash.calls, crash.loaded, helpers, known))
  claim of(crash, helpers, known)
    == kept(crash.calls, crash.loaded, helpers, known).first_items(max_frames)

  recursion.folds_only_recursion(kept(crash.calls, crash.loaded, helpers, known))
}

// The frames of the calls that aren't skipped.
spec fn kept(calls: [u32], loaded: ModuleTable, helpers: [Helper], known: Symbols) -> [Frame] {
  calls.filter_map(address => telling_frame(address, loaded, helpers, known))
}
