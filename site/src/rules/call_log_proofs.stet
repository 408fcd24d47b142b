// The reasoning behind the claims about calls. None of it runs.
part of call_log

// The plan of the first briefing that someone is in.
spec fn heard(briefings: [Briefing], id: StopId) -> Plan? {
  claim (result is none) == every it in briefings { not it.told.has(id) }

  first = try briefings.first()
  if first.told.has(id) { first.plan } else { heard(briefings[1..], id) }
}

proof fn first_is_heard(briefings: [Briefing], at: Size, id: StopId) {
  require at < briefings.size and briefings[at].told.has(id)
  require every i in 0..at { not briefings[i].told.has(id) }
  claim identical(heard(briefings, id), some(briefings[at].plan))

  if at > 0 { first_is_heard(briefings[1..], at - 1, id) }
}

// What someone has heard doesn't depend on who else is in a briefing, or on those they aren't in.
proof fn others_are_ignored(before: [Briefing], after: [Briefing], id: StopId) {
  require before.size <= after.size
  require every i in 0..before.size {
    identical(after[i].plan, before[i].plan) and after[i].told.has(id) == before[i].told.has(id)
  }

  require every i in before.size..after.size { not after[i].told.has(id) }
  claim identical(heard(after, id), heard(before, id))

  if before.size > 0 { others_are_ignored(before[1..], after[1..], id) }
}

proof fn empty_ones_are_ignored(briefings: [Briefing], id: StopId) {
  claim identical(heard(briefings.filter(it => not it.told.is_empty()), id), heard(briefings, id))

  if briefings.size > 0 { empty_ones_are_ignored(briefings[1..], id) }
}

// Someone who is in neither the plan nor the log has no duties, and has been told of none.
proof fn strangers_need_no_call(log: CallLog, plan: Plan, id: StopId, issue: Issue) {
  claim if log.needs_call(plan, id, issue) returns true {
    plan.stops.has(id) or log.agreed.stops.has(id) or any it in log.briefings { it.told.has(id) }
  }
}
