// The reasoning behind the claims about calls. None of it runs.
part of call_log

// The plan of the first briefing that someone is in.
spec fn heard(briefings: [Briefing], id: StopId) -> Plan? {
  claim (result is none) == every it in briefings { not it.told.has(id) }

  first = try briefings.first()
  if first.told.has(id) { first.plan } else { heard(briefings[1..], id) }
}

// What someone has heard doesn't depend on who else is in a briefing, or on those they aren't in.
proof fn others_are_ignored(before: [Briefing], after: [Briefing], id: StopId) {
  require before.size <= after.size
  require every i in 0..before.size {
    identical(after[i].plan, before[i].plan) and after[i].told.has(id) == before[i].told.has(id)
  }

  require every i in before.size..after.size { not after[i].told.has(id) }
  claim identical(heard(after, id), heard(before, id))

  if before.size > 0 { others_are_ignored(before[1..], after[1..], id) }
}

proof fn empty_ones_are_ignored(briefings: [Briefing], id: StopId) {
  claim identical(heard(briefings.filter(it => not it.told.is_empty()), id), heard(briefings, id))

  if briefings.size > 0 { empty_ones_are_ignored(briefings[1..], id) }
}

// Someone who is in neither the plan nor the log has no duties, and has been told of none.
proof fn strangers_need_no_call(log: CallLog, plan: Plan, id: StopId, issue: Issue) {
  claim if log.needs_call(plan, id, issue) returns true {
    plan.stops.has(id) or log.agreed.stops.has(id) or any it in log.briefings { it.told.has(id) }
  }
}

proof fn same_paths(a: Plan, b: Plan, id: StopId, via: StopId) {
  require is_same(a, b)
  decreases a.chain.rank_of(id)
  claim a.chain.passes_through(id, via) == b.chain.passes_through(id, via)

  if a.supplier(id) is some(from) { same_paths(a, b, from, via) }
}

proof fn same_handover(a: Plan, b: Plan, id: StopId, issue: Issue) {
  require is_same(a, b)
  claim handover_to(a, id, issue) == handover_to(b, id, issue)

  prove every it in a.subscriptions {
    a.chain.passes_through(it.round, id) == b.chain.passes_through(it.round, id)
  } by {
    same_paths(a, b, it.round, id)
  }
}

proof fn same_receivers(a: Plan, b: Plan, ids: [StopId], from: StopId) {
  require is_same(a, b)
  claim ids.filter(id => a.supplier(id) == from) == ids.filter(id => b.supplier(id) == from)

  if ids.size > 0 {
    prove a.supplier(ids[0]) == b.supplier(ids[0])
    same_receivers(a, b, ids[1..], from)
  }
}

proof fn same_duties(a: Plan, b: Plan, id: StopId, issue: Issue) {
  require is_same(a, b)
  claim duties_of(a, id, issue) == duties_of(b, id, issue)

  same_paths(a, b, id, printer)
  same_handover(a, b, id, issue)
  same_receivers(a, b, a.stops.keys(), id)
  prove receivers(a, id) == receivers(b, id)
}
