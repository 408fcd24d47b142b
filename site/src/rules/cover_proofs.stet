// The reasoning behind the claims about cover. None of it runs.
part of cover

// Whether a stop's copies come by a path that the cover leaves alone.
spec fn is_undisturbed(plan: Plan, leaving: StopId, cover: StopId, id: StopId) -> Bool {
  not plan.chain.passes_through(id, leaving)
    and not (steps_into_place(plan, leaving, cover) and plan.chain.passes_through(id, cover))
}

// What holds from when the cover has their own supplier, however many handovers they've taken on.
spec fn is_in_place(plan: Plan, changed: Plan, leaving: StopId, cover: StopId) -> Bool {
  source = if steps_into_place(plan, leaving, cover) { leaving } else { cover }
  cover != leaving and changed.supplier(cover) == plan.supplier(source) and every id: StopId {
    id == leaving
      or id == cover
      or plan.supplier(id) == leaving
      or changed.supplier(id) == plan.supplier(id)
  }
}

proof fn path_is_kept(
  plan: Plan,
  changed: Plan,
  leaving: StopId,
  cover: StopId,
  id: StopId,
  via: StopId,
) {
  require is_in_place(plan, changed, leaving, cover) and is_undisturbed(plan, leaving, cover, id)
  decreases plan.chain.rank_of(id)
  claim changed.chain.passes_through(id, via) == plan.chain.passes_through(id, via)
  claim if plan.chain.passes_through(id, via) { plan.supplier(via) != leaving }

  if plan.supplier(id) is some(from) { path_is_kept(plan, changed, leaving, cover, from, via) }
}

// The cover's copies don't come through anyone that they're about to hand to.
proof fn makes_no_loop(plan: Plan, changed: Plan, leaving: StopId, cover: StopId, to: StopId) {
  require is_in_place(plan, changed, leaving, cover)
    and plan.supplier(to) == leaving
    and to != cover
  claim not changed.chain.passes_through(cover, to)

  if not steps_into_place(plan, leaving, cover) {
    chain.runs_one_way(plan.chain, leaving, cover)
    path_is_kept(plan, changed, leaving, cover, cover, to)
  } else if plan.supplier(leaving) is some(from) {
    chain.has_no_loop(plan.chain, leaving)
    path_is_kept(plan, changed, leaving, cover, from, to)
  }
}

// If either of the two had copies, then the cover has.
proof fn cover_has_copies(plan: Plan, changed: Plan, leaving: StopId, cover: StopId) {
  require is_in_place(plan, changed, leaving, cover) and leaving != printer
  require not is_stranded(plan, leaving) or not is_stranded(plan, cover)
  claim not is_stranded(changed, cover)

  counts.stranded_together(plan, cover, leaving)
  if not steps_into_place(plan, leaving, cover) {
    chain.runs_one_way(plan.chain, leaving, cover)
    path_is_kept(plan, changed, leaving, cover, cover, printer)
  } else if plan.supplier(leaving) is some(from) {
    chain.has_no_loop(plan.chain, leaving)
    path_is_kept(plan, changed, leaving, cover, from, printer)
  }
}

// A path to the printer is as it was, up to where it meets the cover.
proof fn keeps_copies(plan: Plan, changed: Plan, leaving: StopId, cover: StopId, id: StopId) {
  require is_in_place(plan, changed, leaving, cover) and leaving != printer
  require every to in receivers(plan, leaving) { to == cover or changed.supplier(to) == cover }
  decreases plan.chain.rank_of(id)
  claim id == leaving or is_stranded(plan, id) or not is_stranded(changed, id)

  if id != leaving and not is_stranded(plan, id) and plan.supplier(id) is some(from) {
    if id == cover or from == leaving {
      cover_has_copies(plan, changed, leaving, cover)
    } else {
      keeps_copies(plan, changed, leaving, cover, from)
    }
  }
}
