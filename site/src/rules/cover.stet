// One carrier drops out, and another stop takes on all their handovers.
import ./chain { Link, StopId }
import ./counts { receivers }
import ./plan { Plan, Refusal, printer }

pub fn can_cover(plan: Plan, absent: StopId, cover: StopId) -> Bool {
  cover != absent and plan.role(absent) == :carrier and plan.fits(Link { from: cover, to: absent })
}

pub fn covered(plan: Plan, absent: StopId, cover: StopId) -> Plan {
  claim if succeeds { result.subscriptions == plan.subscriptions }

  if cover == absent { fail Refusal.covers_itself(absent) }
  if plan.role(cover) == :round { fail Refusal.round_supplies(cover) }
  if not can_cover(plan, absent, cover) { fail Refusal.wrong_kind }

  var changed = copy plan
  changed.remove_stop(absent)
  if steps_into_place(plan, absent, cover) {
    changed.cut(cover)
    if plan.supplier(absent) is some(from) { changed.link(Link { from, to: cover }) }
  }

  for to in receivers(plan, absent) {
    if to != cover { changed.link(Link { from: cover, to }) }
  }

  changed
}

// Someone who has no other way to get the copies collects them where the absent carrier did.
fn steps_into_place(plan: Plan, absent: StopId, cover: StopId) -> Bool {
  if cover == printer or plan.chain.passes_through(absent, cover) { return false }
  plan.supplier(cover) is none or plan.chain.passes_through(cover, absent)
}
