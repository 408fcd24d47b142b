// What each stop was last told of each issue, and so who needs a phone call. The log remembers what
// was said and not a list of changes, so a change that's taken back needs no call unless it was
// already phoned through.
import json { Json }
import ./briefing { Briefing, briefing_of, off_the_map }
import ./chain { StopId }
import ./counts { receivers }
import ./duties { Party, duties_of, handover_to }
import ./issue { Issue }
import ./plan { Plan }
import ./stop { Identity, Stop }

// Until they're told otherwise, everyone expects the starting map's counts for this issue.
const starting_issue: Issue = 49

// A new number or a corrected name needs no call, so those in the briefings may be out of date.
// `phones` and `people` have the latest.
pub type CallLog {
  starting: Map<StopId, Briefing>,
  briefings: Map<StopId, Map<Issue, Briefing>>,
  phones: Map<Party, Text>,
  people: Map<Party, Text> = Map(),
}

pub CallLog is Json

pub fn CallLog.new(starting_map: Plan, phones: Map<Party, Text> = Map()) -> CallLog {
  claim result.briefings.is_empty()
  claim every id: StopId {
    result.at_start(id).duties == duties_of(starting_map, id, 49)
  }

  claim every id: StopId { result.at_start(id).stop == starting_map.stops.get(id) }

  var starting = Map<StopId, Briefing>()
  for id, _ in starting_map.stops { starting[id] = briefing_of(starting_map, id, starting_issue) }
  CallLog { starting, briefings: Map(), phones }
}

fn CallLog.at_start(self, id: StopId) -> read Briefing { @starting.get(id) else off_the_map }

// What a stop was last told of just this issue.
pub fn CallLog.told(self, id: StopId, issue: Issue) -> Briefing? {
  (try @briefings.get(id)).get(issue)
}

// The latest issue, up to this one, that a stop has been told of.
fn CallLog.nearest_told(self, id: StopId, issue: Issue) -> Issue? {
  claim if result is some(nearest) { nearest <= issue and @told(id, nearest) is not none }
  claim every other: Issue {
    if (result else 0) < other <= issue { @told(id, other) is none }
  }

  (try @briefings.get(id)).keys().filter(it => it <= issue).max()
}

pub fn CallLog.expected_by(self, id: StopId, issue: Issue) -> read Briefing {
  claim if @told(id, issue) is some(it) { identical(result, it) }
  claim if @nearest_told(id, issue) is some(nearest) {
    @told(id, nearest) is some(it) and identical(result, it)
  } else {
    identical(result, @at_start(id))
  }

  nearest = @nearest_told(id, issue) else return @at_start(id)
  @briefings[id][nearest]
}

pub fn CallLog.tell(edit self, id: StopId, plan: Plan, issue: Issue) {
  claim @told(id, issue)?.duties == duties_of(plan, id, issue)
  claim @told(id, issue)?.stop == plan.stops.get(id)
  claim not @needs_call(plan, id, issue)
  claim changes_one_call(old self, self, id, issue)

  @record(id, issue, briefing_of(plan, id, issue))
}

// Sets what a stop has been told of an issue, which is how a mistaken tick is taken back.
pub fn CallLog.record(edit self, id: StopId, issue: Issue, briefing: Briefing?) {
  claim identical(@told(id, issue), briefing)
  claim changes_one_call(old self, self, id, issue)

  edit by_issue = @briefings.get_or_insert(id, Map())
  if briefing is some(it) { by_issue[issue] = it } else { _ = by_issue.swap_remove(issue) }
}

spec fn changes_one_call(before: CallLog, after: CallLog, id: StopId, issue: Issue) -> Bool {
  identical(after.starting, before.starting) and every stop: StopId {
    every number: Issue {
      (stop == id and number == issue)
        or identical(after.told(stop, number), before.told(stop, number))
    }
  }
}

pub fn CallLog.needs_call(self, plan: Plan, id: StopId, issue: Issue) -> Bool {
  @expected_by(id, issue).duties != duties_of(plan, id, issue)
}

// Every stop that may be expecting something.
pub fn CallLog.stops(self) -> List<StopId> { @starting.keys() + @briefings.keys() }

// Everyone who needs a call, including those who have been taken off the plan.
pub fn CallLog.calls_to_make(self, plan: Plan, issue: Issue) -> List<StopId> {
  claim every id: StopId {
    result.has(id) == (@expected_by(id, issue).duties != duties_of(plan, id, issue))
  }

  // Nobody is listed twice, and the plan or the log has each one's name and number.
  claim every id in result { result.count(it => it == id) == 1 }
  claim every id in result {
    plan.stops.has(id) or @expected_by(id, issue).stop is not none
  }

  Set.of(plan.stops.keys() + @stops()).keys().filter(id => @needs_call(plan, id, issue))
}

// Keeps everyone's name and number, for when they've left the map.
pub fn CallLog.note_people(edit self, plan: Plan) {
  claim every id, stop in plan.stops {
    party = Party { id, identity: stop.identity() }
    @phones.get(party) == stop.phone and @people.get(party) == stop.person
  }

  claim identical(@starting, old @starting) and identical(@briefings, old @briefings)

  for id, stop in plan.stops {
    party = Party { id, identity: stop.identity() }
    @phones[party] = stop.phone
    @people[party] = stop.person
  }
}

// Someone's latest name, whether or not they still have their stop.
pub fn CallLog.name_of(self, plan: Plan, party: Party) -> Text {
  if plan.stops.get(party.id) is some(stop) and stop.identity() == party.identity {
    return stop.person
  }

  @people.get(party) else party.identity
}

// Who it is that takes over from `leaving`: someone of that name who had the stop before, or else a
// newcomer.
pub fn CallLog.successor(self, leaving: Party, name: Str) -> Identity {
  claim result != leaving.identity

  for party, latest in @people {
    if party.id == leaving.id and party != leaving and latest == name { return party.identity }
  }

  // A newcomer's identity is their name, unless that's taken, as it is by someone who began with
  // the same name. Then it gains a "+", which is never shown, so that the two can be told apart.
  var newcomer = Party { id: leaving.id, identity: name }
  while newcomer == leaving or @people.has(newcomer) { newcomer.identity.add("+") }
  newcomer.identity
}

// Whoever was last told a stop's duties, with their latest name and number.
fn CallLog.last_told(self, id: StopId, issue: Issue) -> Stop? {
  stop = try @expected_by(id, issue).stop
  party = Party { id, identity: stop.identity() }
  (person, phone) = (@people.get(party) else stop.person, @phones.get(party) else stop.phone)
  Stop { ..stop, person, phone }.with_identity(party.identity)
}

// Who has to hear of a change at a stop: whoever is there now, and then anyone who has left it.
pub fn CallLog.people_to_ring(self, plan: Plan, id: StopId, issue: Issue) -> List<Stop> {
  spec now = plan.stops.get(id)
  spec was = @expected_by(id, issue).stop
  claim if now is not none { result.first() == now }
  claim result.is_empty() == (now is none and was is none)

  // Nobody else is rung, and nobody is rung twice.
  claim every it in result {
    it.identity() == now?.identity() or it.identity() == was?.identity()
  }

  claim every it in result {
    result.count(other => other.identity() == it.identity()) == 1
  }

  match (plan.stops.get(id), @last_told(id, issue)) {
    (some(present), some(former))
      if former.identity() != present.identity() and former.can_be_reached() => [present, former]
    (some(only), _) | (none, some(only)) => [only]
    (none, none) => []
  }
}

// Whoever has a stop now, and whoever was told its duties, is rung if those duties have changed.
pub proof fn each_person_is_rung(log: CallLog, plan: Plan, someone: Party, issue: Issue) {
  spec expected = log.expected_by(someone.id, issue)
  spec was_told = expected.stop?.identity() == someone.identity
  spec has_name = (log.people.get(someone) else expected.stop?.person else "") != ""
  spec has_number = (log.phones.get(someone) else expected.stop?.phone else "") != ""

  require expected.duties != duties_of(plan, someone.id, issue)
  require plan.stops.get(someone.id)?.identity() == someone.identity
    or (was_told and (has_name or has_number))

  claim log.calls_to_make(plan, issue).has(someone.id)
  claim log.people_to_ring(plan, someone.id, issue).any(it => it.identity() == someone.identity)
}

// Nobody who's left off the list turns up expecting another person, or another count.
pub proof fn nobody_is_surprised(log: CallLog, plan: Plan, id: StopId, issue: Issue) {
  spec expected = log.expected_by(id, issue).duties

  require not log.calls_to_make(plan, issue).has(id)

  claim expected.pickup == handover_to(plan, id, issue)
  claim expected.drops.map(drop => drop.to.id) == receivers(plan, id)
  claim every drop in expected.drops { handover_to(plan, drop.to.id, issue) == drop }
}
