// A carrier leaves a map, and another stop takes on all their handovers, and their place in
// one-offs. Find cover does that to the usual map, and an absence does it to one issue's.
import ./chain { Link, StopId }
import ./counts { is_stranded, receivers }
import ./plan { Plan, Refusal, printer }

part cover_proofs

pub fn can_cover(plan: Plan, leaving: StopId, cover: StopId) -> Bool {
  claim result
    == (cover != leaving
      and plan.role(leaving) == :carrier
      and plan.role(cover) is some(:source | :carrier))

  cover != leaving
    and plan.role(leaving) == :carrier
    and plan.fits(Link { from: cover, to: leaving })
}

pub fn check_cover(plan: Plan, leaving: StopId, cover: StopId) {
  if cover == leaving { fail Refusal.covers_itself(leaving) }
  if plan.role(cover) == :round { fail Refusal.round_supplies(cover) }
  if not can_cover(plan, leaving, cover) { fail Refusal.wrong_kind }
}

pub fn covered(plan: Plan, leaving: StopId, cover: StopId) -> Plan {
  claim succeeds == can_cover(plan, leaving, cover)
  claim if succeeds { result.subscriptions == plan.subscriptions }

  // The leaving carrier's own one-offs end, and the cover takes their place in the others.
  claim if succeeds {
    result.one_offs
      == plan.one_offs.filter(it => it.stop != leaving).map(it => it.with_heir(leaving, cover))
  }

  // That carrier is off the map, and every other stop is as it was.
  claim if succeeds {
    every id: StopId {
      result.stops.get(id) == if id == leaving { none } else { plan.stops.get(id) }
    }
  }

  // Whoever collected from the leaving carrier collects from the cover, and no one else is moved.
  claim if succeeds {
    every id: StopId {
      was = plan.supplier(id)
      id == leaving
        or id == cover
        or result.supplier(id) == if was == leaving { cover } else { was }
    }
  }

  // The cover collects where they did before, or else where the leaving carrier did.
  claim if succeeds {
    place = if steps_into_place(plan, leaving, cover) { leaving } else { cover }
    result.supplier(cover) == plan.supplier(place)
  }

  // One with no supplier collects where the leaving carrier did, even if that carrier was stranded.
  // Nobody supplies the printer, and someone upstream of the leaving carrier would make a loop.
  claim if succeeds and plan.supplier(cover) is none {
    stays = cover == printer or plan.chain.passes_through(leaving, cover)
    result.supplier(cover) == if stays { none } else { plan.supplier(leaving) }
  }

  // The cover has copies to hand on if the leaving carrier had.
  claim if succeeds and not is_stranded(plan, leaving) { not is_stranded(result, cover) }

  // They leave a supplier only if that path is broken by the absence, or the move gets them copies.
  claim if succeeds and plan.supplier(cover) is some(from) and result.supplier(cover) != from {
    plan.chain.passes_through(cover, leaving)
      or (is_stranded(plan, cover) and not is_stranded(result, cover))
  }

  // Nobody who was getting their copies is left without them.
  claim if succeeds {
    every id: StopId {
      id == leaving or is_stranded(plan, id) or not is_stranded(result, id)
    }
  }

  check_cover(plan, leaving, cover)

  proof chain.runs_one_way(plan.chain, leaving, cover)
  var changed = copy plan
  changed.remove_stop(leaving)
  changed.replace_helper(leaving, cover)
  if steps_into_place(plan, leaving, cover) {
    changed.cut(cover)
    if plan.supplier(leaving) is some(from) {
      proof chain.cuts_add_no_path(plan.chain, changed.chain, from, cover)
      changed.link(Link { from, to: cover })
    }
  }

  spec inherited = changed.one_offs
  waiting = receivers(plan, leaving)
  for at, to in waiting {
    invariant changed.subscriptions == plan.subscriptions and changed.one_offs == inherited
    invariant every id: StopId {
      changed.stops.get(id) == if id == leaving { none } else { plan.stops.get(id) }
    }

    invariant is_in_place(plan, changed, leaving, cover)
    invariant every i in 0..waiting.size {
      waiting[i] == cover or changed.supplier(waiting[i]) == if i < at { some(cover) } else { none }
    }

    if to == cover { continue }
    proof makes_no_loop(plan, changed, leaving, cover, to)
    changed.link(Link { from: cover, to })
  }

  prove every id: StopId {
    id == leaving or is_stranded(plan, id) or not is_stranded(changed, id)
  } by {
    keeps_copies(plan, changed, leaving, cover, id)
  }

  if not is_stranded(plan, leaving) {
    proof cover_has_copies(plan, changed, leaving, cover)
  }

  changed
}

// Someone who has no other way to get the copies collects them where the leaving carrier did.
fn steps_into_place(plan: Plan, leaving: StopId, cover: StopId) -> Bool {
  claim if not is_stranded(plan, cover) and not plan.chain.passes_through(cover, leaving) {
    not result
  }

  if cover == printer or plan.chain.passes_through(leaving, cover) { return false }
  if is_stranded(plan, cover) and not is_stranded(plan, leaving) { return true }
  plan.supplier(cover) is none or plan.chain.passes_through(cover, leaving)
}
