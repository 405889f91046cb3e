// What a signature ignores, and what it keeps.

part of signature

// Two dumps have one signature if the second has the first's modules at other `bases`, in any
// order, and its calls have moved with their modules.
pub proof fn ignores_load_addresses(a: Dump, b: Dump, helpers: [Helper], bases: [u32]) {
  require a.fault == b.fault, a.calls.size == b.calls.size
  require modules.is_moved(a.loaded, b.loaded, bases)
  require every i in 0..a.calls.size {
    modules.moves_along(a.calls[i], a.loaded, b.calls[i], b.loaded, bases)
  }

  claim of(a, helpers) == of(b, helpers)

  // Each call's offset in its module is the same, since the two moved by the same amount.
  prove every i in 0..a.calls.size {
    a.loaded.locate(a.calls[i]) == b.loaded.locate(b.calls[i])
  } by {
    // This is the same fact for one address.
    modules.moving_keeps_frame(a.calls[i], a.loaded, b.calls[i], b.loaded, bases)
  }

  depends_only_on_frames(a, b, helpers)
}

// Two dumps have one signature if each call is to the same offset in a module of the same name.
pub proof fn depends_only_on_frames(a: Dump, b: Dump, helpers: [Helper]) {
  require a.fault == b.fault, a.calls.size == b.calls.size
  require every i in 0..a.calls.size { a.loaded.locate(a.calls[i]) == b.loaded.locate(b.calls[i]) }
  claim of(a, helpers) == of(b, helpers)

  same_telling_frames(a.calls, a.loaded, b.calls, b.loaded, helpers)
}

proof fn same_telling_frames(
  a: [u32],
  a_loaded: ModuleTable,
  b: [u32],
  b_loaded: ModuleTable,
  helpers: [Helper],
) {
  require a.size == b.size, every i in 0..a.size { a_loaded.locate(a[i]) == b_loaded.locate(b[i]) }
  claim a.filter_map(address => telling_frame(address, a_loaded, helpers))
    == b.filter_map(address => telling_frame(address, b_loaded, helpers))

  if a.size > 0 {
    same_telling_frames(a[..a.size - 1], a_loaded, b[..b.size - 1], b_loaded, helpers)
  }
}

// Two dumps have one signature if one of them went once more around some cycle of calls.
pub proof fn ignores_recursion_depth(
  a: Dump,
  b: Dump,
  helpers: [Helper],
  inner: [u32],
  cycle: [u32],
  outer: [u32],
) {
  require a.fault == b.fault, a.loaded == b.loaded
  require a.calls == inner + cycle + outer, b.calls == inner + cycle + cycle + outer
  claim of(a, helpers) == of(b, helpers)

  spec kept_inner = inner.filter_map(address => telling_frame(address, a.loaded, helpers))
  spec kept_cycle = cycle.filter_map(address => telling_frame(address, a.loaded, helpers))
  spec kept_outer = outer.filter_map(address => telling_frame(address, a.loaded, helpers))
  recursion.loop_free_ignores_depth(kept_inner, kept_cycle, kept_outer)
  recursion.repeat_free_ignores_depth(kept_inner, kept_cycle, kept_cycle + kept_outer)
}

// A crash inside a recursion has the signature of the same crash at no depth at all. `function`
// called itself by way of `detour`, which may be many turns, and needn't repeat.
// - It leaves out a `function` that's skipped, and a detour through one that's running further out.
pub proof fn ignores_recursion(
  a: Dump,
  b: Dump,
  helpers: [Helper],
  inner: [u32],
  function: u32,
  detour: [u32],
  outer: [u32],
) {
  require a.fault == b.fault, a.fault is not :stack_overflow, a.loaded == b.loaded
  require a.calls == inner + [function] + outer
  require b.calls == inner + [function] + detour + [function] + outer
  require telling_frame(function, a.loaded, helpers) is not none
  require every frame in kept(detour, a.loaded, helpers) {
    frame == telling_frame(function, a.loaded, helpers)
      or not kept(outer, a.loaded, helpers).has(frame)
  }

  claim of(a, helpers) == of(b, helpers)

  spec kept_inner = kept(inner, a.loaded, helpers)
  spec kept_detour = kept(detour, a.loaded, helpers)
  spec kept_outer = kept(outer, a.loaded, helpers)
  if telling_frame(function, a.loaded, helpers) is some(frame) {
    prove kept([function], a.loaded, helpers) == [frame]
    prove kept(a.calls, a.loaded, helpers) == kept_inner + [frame] + kept_outer
    prove kept(b.calls, a.loaded, helpers)
      == kept_inner + [frame] + kept_detour + [frame] + kept_outer
    recursion.loop_free_ignores_detour(kept_inner, frame, kept_detour, kept_outer)
  }
}

// Two overflows have one signature wherever in their cycle they were cut off. `outer` goes as far
// as the end of the first turn, and each dump then goes on through those functions in its own way.
pub proof fn ignores_where_overflow_ended(
  a: Dump,
  b: Dump,
  helpers: [Helper],
  inner: [u32],
  a_turns: [u32],
  b_turns: [u32],
  outer: [u32],
) {
  require a.fault is :stack_overflow, b.fault is :stack_overflow, a.loaded == b.loaded
  require a.calls == inner + a_turns + outer, b.calls == inner + b_turns + outer
  require every address in a_turns { outer.has(address) }
  require every address in b_turns { outer.has(address) }
  claim of(a, helpers) == of(b, helpers)

  spec kept_inner = kept(inner, a.loaded, helpers)
  spec kept_outer = kept(outer, a.loaded, helpers)
  recursion.repeat_free_ignores_depth(kept_inner, kept(a_turns, a.loaded, helpers), kept_outer)
  recursion.repeat_free_ignores_depth(kept_inner, kept(b_turns, a.loaded, helpers), kept_outer)
}

// The lemmas above would hold if every dump had one signature. This one says that nothing but
// recursion is folded away.
pub proof fn keeps_other_calls(crash: Dump, helpers: [Helper]) {
  require recursion.has_no_repeats(kept(crash.calls, crash.loaded, helpers))
  claim of(crash, helpers) == kept(crash.calls, crash.loaded, helpers).first_items(max_frames)

  recursion.folds_only_recursion(kept(crash.calls, crash.loaded, helpers))
}

// The frames of the calls that aren't skipped.
spec fn kept(calls: [u32], loaded: ModuleTable, helpers: [Helper]) -> [Frame] {
  calls.filter_map(address => telling_frame(address, loaded, helpers))
}
