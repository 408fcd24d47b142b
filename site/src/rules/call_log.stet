// What each person was last told, and so who needs a phone call. The log remembers whole plans and
// not a list of changes, so a change that's taken back needs no call unless it was already phoned
// through, and the calls can be worked out for any issue.
import json { Json }
import ./chain { StopId }
import ./counts { receivers }
import ./duties { Party, duties_of, handover_to }
import ./issue { Issue }
import ./plan { Plan, printer }
import ./stop { Stop }

part call_log_proofs

data Briefing is Json { plan: Plan, told: List<StopId> }

// Everyone knows `agreed`, apart from those who are in a later briefing. A new number needs no
// call, so those in the plans may be out of date, and `phones` has the latest.
pub type CallLog { agreed: Plan, briefings: List<Briefing>, phones: Map<Party, Text> = Map() }

pub CallLog is Json

pub fn CallLog.new(agreed: Plan) -> CallLog {
  claim every id: StopId { identical(result.known_to(id), agreed) }

  CallLog { agreed, briefings: [] }
}

pub fn CallLog.known_to(self, id: StopId) -> read Plan {
  claim if @briefings.any(it => it.told.has(id)) {
    any it in @briefings { it.told.has(id) and identical(result, it.plan) }
  } else {
    identical(result, @agreed)
  }

  claim identical(result, heard(@briefings, id) else @agreed)

  for briefing in @briefings {
    if briefing.told.has(id) { return briefing.plan }
  }

  @agreed
}

pub fn CallLog.tell(edit self, id: StopId, plan: Plan) {
  claim is_same_for(id, @known_to(id), plan)
  claim every other: StopId {
    other == id or identical(@known_to(other), (old self).known_to(other))
  }

  for edit briefing in @briefings { briefing.told.retain(other => other != id) }
  spec cleared = @briefings
  @briefings.retain(briefing => not briefing.told.is_empty())
  spec kept = @briefings
  prove every it in kept { not it.told.has(id) }
  prove every other: StopId {
    if other != id { identical(heard(kept, other), heard(old @briefings, other)) }
  } by {
    others_are_ignored(old @briefings, cleared, other)
    empty_ones_are_ignored(cleared, other)
  }

  // A plan is large. A newcomer who has nothing to do needs none, since `agreed` says as much, and
  // all who were told the same one share a copy of it.
  if is_idle(plan, id) and not @agreed.stops.has(id) { return }
  if edit @briefings.first_where(it => is_same(it.plan, plan)) is some(briefing) {
    briefing.told.push(id)
  } else {
    @briefings.push(Briefing { plan, told: [id] })
  }

  prove every other: StopId {
    if other != id { identical(heard(@briefings, other), heard(kept, other)) }
  } by {
    others_are_ignored(kept, @briefings, other)
  }
}

// `==` ignores the order of the stops, which is the order of a carrier's drops.
fn is_same(a: Plan, b: Plan) -> Bool {
  claim if result { a == b }

  a == b and a.stops.keys() == b.stops.keys()
}

fn is_idle(plan: Plan, id: StopId) -> Bool {
  plan.supplier(id) is none and receivers(plan, id).is_empty()
}

spec fn is_same_for(id: StopId, a: Plan, b: Plan) -> Bool {
  is_same(a, b) or (is_idle(a, id) and is_idle(b, id))
}

// Once someone is told, they need no call for any issue until the plan changes again.
pub proof fn one_call_is_enough(log: CallLog, plan: Plan, id: StopId, issue: Issue) {
  require is_same_for(id, log.known_to(id), plan)
  claim not log.needs_call(plan, id, issue)

  if is_same(log.known_to(id), plan) { same_duties(log.known_to(id), plan, id, issue) }
}

pub fn CallLog.needs_call(self, plan: Plan, id: StopId, issue: Issue) -> Bool {
  duties_of(@known_to(id), id, issue) != duties_of(plan, id, issue)
}

// Everyone who needs a call, including those who have been taken off the plan.
pub fn CallLog.calls_to_make(self, plan: Plan, issue: Issue) -> List<StopId> {
  claim every id: StopId {
    result.has(id) == (duties_of(@known_to(id), id, issue) != duties_of(plan, id, issue))
  }

  // Nobody is listed twice, and one plan or the other has each one's name and number.
  claim every id in result { result.count(it => it == id) == 1 }
  claim every id in result { plan.stops.has(id) or @known_to(id).stops.has(id) }

  everyone =
    Set.of(plan.stops.keys() + @agreed.stops.keys() + @briefings.flat_map(it => copy it.told))
  prove every it in @briefings {
    every id in it.told { everyone.has(id) }
  }

  prove every id: StopId {
    if @needs_call(plan, id, issue) returns true { everyone.has(id) }
  } by {
    strangers_need_no_call(self, plan, id, issue)
  }

  everyone.keys().filter(id => @needs_call(plan, id, issue))
}

// Keeps everyone's number, for when they've left the map.
pub fn CallLog.note_phones(edit self, plan: Plan) {
  claim every id, stop in plan.stops {
    @phones.get(Party { id, person: stop.person }) == stop.phone
  }

  claim identical(@agreed, old @agreed) and identical(@briefings, old @briefings)

  for id, stop in plan.stops { @phones[Party { id, person: stop.person }] = stop.phone }
}

// Whoever was last told a stop's duties, with their latest number.
fn CallLog.last_told(self, id: StopId) -> Stop? {
  stop = try @known_to(id).stops.get(id)
  Stop { ..stop, phone: @phones.get(Party { id, person: stop.person }) else stop.phone }
}

// Who has to hear of a change at a stop: whoever is there now, and then anyone who has left it.
pub fn CallLog.people_to_ring(self, plan: Plan, id: StopId) -> List<Stop> {
  spec now = plan.stops.get(id)
  spec was = @known_to(id).stops.get(id)
  claim if now is not none { result.first() == now }
  claim result.is_empty() == (now is none and was is none)

  // Nobody else is rung, and nobody is rung twice.
  claim every it in result { it.person == now?.person or it.person == was?.person }
  claim every it in result { result.count(other => other.person == it.person) == 1 }

  match (plan.stops.get(id), @last_told(id)) {
    // If the name was blank, she has most likely just filled it in.
    (some(present), some(former))
      if former.person != present.person and not former.person.is_empty() => [present, former]
    (some(only), _) | (none, some(only)) => [only]
    (none, none) => []
  }
}

// Whoever is named in a handover, as they last heard of it or as it is now, is rung if it changes.
pub proof fn each_person_is_rung(
  log: CallLog,
  plan: Plan,
  someone: Party,
  to: StopId,
  issue: Issue,
) {
  spec was = handover_to(log.known_to(someone.id), to, issue)
  spec now = handover_to(plan, to, issue)

  require was != now and not someone.person.is_empty()
  require was?.from == someone or was?.to == someone or now?.from == someone or now?.to == someone

  claim log.calls_to_make(plan, issue).has(someone.id)
  claim log.people_to_ring(plan, someone.id).any(it => it.person == someone.person)

  if someone.id != to { nobody_is_surprised(log, plan, someone.id, to, issue) }
}

// Nobody who's left off the list turns up expecting another person, or another count.
pub proof fn nobody_is_surprised(log: CallLog, plan: Plan, from: StopId, to: StopId, issue: Issue) {
  require plan.supplier(to) == from or log.known_to(from).supplier(to) == from
  claim log.needs_call(plan, to, issue)
    or handover_to(log.known_to(to), to, issue) == handover_to(plan, to, issue)
  claim log.needs_call(plan, from, issue)
    or handover_to(log.known_to(from), to, issue) == handover_to(plan, to, issue)

  prove receivers(plan, from).has(to) or receivers(log.known_to(from), from).has(to)
}
