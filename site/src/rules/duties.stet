// What a plan asks of one stop, for one issue.
import json { Json }
import ./chain { StopId }
import ./counts { is_stranded, load_of, receivers }
import ./issue { Issue }
import ./load { Load }
import ./plan { Plan, printer }
import ./stop { Identity }

// One end of a handover. It says who has the stop, since a van's new driver has to be told too.
pub data Party { id: StopId, identity: Identity }
pub Party is Json { identity as "person" }

pub data Handover is Json { from: Party, to: Party, load: Load }

pub data Duties is Json { pickup: Handover?, drops: List<Handover>, is_stranded: Bool }

// Whether these are the duties of a stop that has no links, or isn't on the map.
pub fn Duties.is_idle(self) -> Bool { @pickup is none and @drops.is_empty() and @is_stranded }

// The stops at the other ends of these handovers.
pub fn Duties.neighbors(self) -> List<StopId> {
  var ids = @drops.map(drop => drop.to.id)
  if @pickup is some(pickup) { ids.push(pickup.from.id) }
  ids
}

fn party(plan: Plan, id: StopId) -> Party { Party { id, identity: plan.stops[id].identity() } }

pub fn handover_to(plan: Plan, id: StopId, issue: Issue) -> Handover? {
  claim result?.from.id == plan.supplier(id)
  claim if result is some(it) { it.to.id == id and it.load == load_of(plan, id, issue) }
  claim if result is some(it) {
    it.from.identity == plan.stops.get(it.from.id)?.identity()
      and it.to.identity == plan.stops.get(id)?.identity()
  }

  from = try plan.supplier(id)
  Handover { from: party(plan, from), to: party(plan, id), load: load_of(plan, id, issue) }
}

// A stop that isn't in the plan has the same duties as one with no links, which is none at all.
pub fn duties_of(plan: Plan, id: StopId, issue: Issue) -> Duties {
  claim result.is_stranded == not plan.chain.passes_through(id, printer)
  claim result.pickup == handover_to(plan, id, issue)
  claim plan.stops.has(id)
    or (result.pickup is none and result.drops.is_empty() and result.is_stranded)

  // There's one drop for each stop that it supplies, and no other.
  claim result.drops.map(drop => drop.to.id) == receivers(plan, id)
  claim every drop in result.drops { handover_to(plan, drop.to.id, issue) == drop }
  claim every to in receivers(plan, id) {
    any drop in result.drops { handover_to(plan, to, issue) == drop }
  }

  // The drops use up its load, as `bundles_to_open` needs them to.
  claim plan.role(id) == :round
    or result.drops.sum(drop => drop.load.copies) == load_of(plan, id, issue).copies

  drops = receivers(plan, id).filter_map(to => handover_to(plan, to, issue))
  prove drops.map(drop => drop.to.id) == receivers(plan, id)
  prove drops.map(drop => drop.load.copies)
    == receivers(plan, id).map(to => load_of(plan, to, issue).copies)
  if plan.role(id) != :round {
    proof counts.all_is_handed_on(plan, id, issue)
  }

  Duties { pickup: handover_to(plan, id, issue), drops, is_stranded: is_stranded(plan, id) }
}

// So long as the same people have the same stops, no name or number can add or lose a call.
pub proof fn names_change_no_duties(before: Plan, after: Plan, id: StopId, issue: Issue) {
  require identical(after.chain, before.chain) and after.subscriptions == before.subscriptions
  require after.stops.keys() == before.stops.keys()
  require every it: StopId {
    after.stops.get(it)?.identity() == before.stops.get(it)?.identity()
  }

  claim duties_of(after, id, issue) == duties_of(before, id, issue)

  prove receivers(after, id) == receivers(before, id)
  prove every to: StopId {
    handover_to(after, to, issue) == handover_to(before, to, issue)
  }
}
