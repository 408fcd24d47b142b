// An issue takes on the one-offs of the issue just before it, as ordinary one-offs of its own.
import ./chain { StopId }
import ./issue { Issue }
import ./one_off { OneOff }
import ./plan { Plan }

// The first issue has none before it.
pub fn one_offs_before(plan: Plan, issue: Issue) -> List<OneOff> {
  plan.one_offs_in(Issue.of(issue - 1) else return [])
}

fn newest_about(one_offs: [OneOff], stop: StopId) -> OneOff? {
  one_offs.last_where(it => it.stop == stop)
}

// Nothing more can happen to someone who's away. And a link that's made a second time would be
// broken if its supplier had gone away in between, as they may have by the first press.
fn is_dealt_with(plan: Plan, issue: Issue, stop: StopId) -> Bool {
  if plan.is_away(stop, issue) { return true }
  own = newest_about(plan.one_offs_in(issue), stop) else return false
  newest_about(one_offs_before(plan, issue), stop) is some(earlier) and own.is_like(earlier)
}

pub fn to_repeat(plan: Plan, issue: Issue) -> List<OneOff> {
  one_offs_before(plan, issue).filter(it => not is_dealt_with(plan, issue, it.stop))
}

pub fn repeated(plan: Plan, issue: Issue) -> Plan {
  var changed = copy plan
  for original in to_repeat(plan, issue) {
    changed.add_one_off(OneOff { ..original, number: changed.next_number(), issue })
  }

  changed
}
