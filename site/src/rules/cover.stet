// One carrier drops out, and another stop takes on all their handovers, and their place in
// one-offs.
import ./chain { Link, StopId }
import ./counts { is_stranded, receivers }
import ./plan { Plan, Refusal, printer }

part cover_proofs

pub fn can_cover(plan: Plan, absent: StopId, cover: StopId) -> Bool {
  claim result
    == (cover != absent
      and plan.role(absent) == :carrier
      and plan.role(cover) is some(:source | :carrier))

  cover != absent and plan.role(absent) == :carrier and plan.fits(Link { from: cover, to: absent })
}

pub fn check_cover(plan: Plan, absent: StopId, cover: StopId) {
  if cover == absent { fail Refusal.covers_itself(absent) }
  if plan.role(cover) == :round { fail Refusal.round_supplies(cover) }
  if not can_cover(plan, absent, cover) { fail Refusal.wrong_kind }
}

pub fn covered(plan: Plan, absent: StopId, cover: StopId) -> Plan {
  claim succeeds == can_cover(plan, absent, cover)
  claim if succeeds { result.subscriptions == plan.subscriptions }

  // The absent carrier's own one-offs end, and the cover takes their place in the others.
  claim if succeeds {
    result.one_offs
      == plan.one_offs.filter(it => it.stop != absent).map(it => it.with_heir(absent, cover))
  }

  // The absent carrier leaves the map, and every other stop is as it was.
  claim if succeeds {
    every id: StopId {
      result.stops.get(id) == if id == absent { none } else { plan.stops.get(id) }
    }
  }

  // Whoever collected from the absent carrier collects from the cover, and no one else is moved.
  claim if succeeds {
    every id: StopId {
      was = plan.supplier(id)
      id == absent or id == cover or result.supplier(id) == if was == absent { cover } else { was }
    }
  }

  // The cover collects where they did before, or else where the absent carrier did.
  claim if succeeds {
    place = if steps_into_place(plan, absent, cover) { absent } else { cover }
    result.supplier(cover) == plan.supplier(place)
  }

  // One with no supplier collects where the absent carrier did, even if that carrier was stranded.
  // Nobody supplies the printer, and someone upstream of the absent carrier would make a loop.
  claim if succeeds and plan.supplier(cover) is none {
    stays = cover == printer or plan.chain.passes_through(absent, cover)
    result.supplier(cover) == if stays { none } else { plan.supplier(absent) }
  }

  // The cover has copies to hand on if the absent carrier had.
  claim if succeeds and not is_stranded(plan, absent) { not is_stranded(result, cover) }

  // They leave a supplier only if that path is broken by the absence, or the move gets them copies.
  claim if succeeds and plan.supplier(cover) is some(from) and result.supplier(cover) != from {
    plan.chain.passes_through(cover, absent)
      or (is_stranded(plan, cover) and not is_stranded(result, cover))
  }

  // Nobody who was getting their copies is left without them.
  claim if succeeds {
    every id: StopId {
      id == absent or is_stranded(plan, id) or not is_stranded(result, id)
    }
  }

  check_cover(plan, absent, cover)

  proof chain.runs_one_way(plan.chain, absent, cover)
  var changed = copy plan
  changed.remove_stop(absent)
  changed.replace_helper(absent, cover)
  if steps_into_place(plan, absent, cover) {
    changed.cut(cover)
    if plan.supplier(absent) is some(from) {
      proof chain.cuts_add_no_path(plan.chain, changed.chain, from, cover)
      changed.link(Link { from, to: cover })
    }
  }

  spec inherited = changed.one_offs
  waiting = receivers(plan, absent)
  for at, to in waiting {
    invariant changed.subscriptions == plan.subscriptions and changed.one_offs == inherited
    invariant every id: StopId {
      changed.stops.get(id) == if id == absent { none } else { plan.stops.get(id) }
    }

    invariant is_in_place(plan, changed, absent, cover)
    invariant every i in 0..waiting.size {
      waiting[i] == cover or changed.supplier(waiting[i]) == if i < at { some(cover) } else { none }
    }

    if to == cover { continue }
    proof makes_no_loop(plan, changed, absent, cover, to)
    changed.link(Link { from: cover, to })
  }

  prove every id: StopId {
    id == absent or is_stranded(plan, id) or not is_stranded(changed, id)
  } by {
    keeps_copies(plan, changed, absent, cover, id)
  }

  if not is_stranded(plan, absent) {
    proof cover_has_copies(plan, changed, absent, cover)
  }

  changed
}

// Someone who has no other way to get the copies collects them where the absent carrier did.
fn steps_into_place(plan: Plan, absent: StopId, cover: StopId) -> Bool {
  claim if not is_stranded(plan, cover) and not plan.chain.passes_through(cover, absent) {
    not result
  }

  if cover == printer or plan.chain.passes_through(absent, cover) { return false }
  if is_stranded(plan, cover) and not is_stranded(plan, absent) { return true }
  plan.supplier(cover) is none or plan.chain.passes_through(cover, absent)
}
