// An issue takes on the one-offs of the issue just before it, as ordinary one-offs of its own.
import ./chain { StopId }
import ./issue { Issue }
import ./issue_map { broken_in, map_of }
import ./one_off { OneOff, are_alike }
import ./plan { Plan, absences_are_final, has_same_usual_map }

// A press is refused because this repeat would be broken.
pub data WouldBreak { repeat: OneOff }

// The first issue has none before it.
pub fn one_offs_before(plan: Plan, issue: Issue) -> List<OneOff> {
  claim result == plan.one_offs.filter(it => it.issue + 1 == issue)

  plan.one_offs_in(Issue.of(issue - 1) else return [])
}

fn broken_before(plan: Plan, issue: Issue) -> List<OneOff> {
  broken_in(plan, Issue.of(issue - 1) else return [])
}

fn newest_about(one_offs: [OneOff], stop: StopId) -> OneOff? {
  one_offs.last_where(it => it.stop == stop)
}

// Nothing more can happen to someone who's away. And a link that's made a second time would be
// broken if its supplier had gone away in between, as they may have by the first press. But a link
// that worked in the issue before, and is broken in this one, has dealt with nothing.
fn is_dealt_with(plan: Plan, issue: Issue, stop: StopId) -> Bool {
  if plan.is_away(stop, issue) { return true }
  own = newest_about(plan.one_offs_in(issue), stop) else return false
  earlier = newest_about(one_offs_before(plan, issue), stop) else return false
  own.is_like(earlier)
    and (not broken_in(plan, issue).has(own) or broken_before(plan, issue).has(earlier))
}

pub fn to_repeat(plan: Plan, issue: Issue) -> List<OneOff> {
  // Only a stop that has one-offs of its own in this issue is ever left out.
  claim every it in one_offs_before(plan, issue) {
    result.has(it) or any own in plan.one_offs_in(issue) { own.stop == it.stop }
  }

  // So each can be added in its turn.
  claim absences_are_final(result)
  claim every it in result { it.issue + 1 == issue and not plan.is_away(it.stop, issue) }

  one_offs_before(plan, issue).filter(it => not is_dealt_with(plan, issue, it.stop))
}

// The plan as it would be if the press weren't refused.
fn with_repeats(plan: Plan, issue: Issue) -> Plan {
  spec own = plan.one_offs_in(issue)

  // It never changes the usual map, or any issue but this one.
  claim succeeds and has_same_usual_map(result, plan)
  claim succeeds and every other: Issue {
    other == issue or result.one_offs_in(other) == plan.one_offs_in(other)
  }

  // The repeats come in their order, after the issue's own, each with its cover or supplier.
  claim succeeds and is_followed_by(own, to_repeat(plan, issue), result.one_offs_in(issue))

  var changed = copy plan
  originals = to_repeat(plan, issue)
  for at, original in originals {
    invariant has_same_usual_map(changed, plan)
    invariant every other: Issue {
      other == issue or changed.one_offs_in(other) == plan.one_offs_in(other)
    }

    invariant is_followed_by(own, originals[..at], changed.one_offs_in(issue))
    invariant every later in at..originals.size {
      not changed.is_away(originals[later].stop, issue)
    }

    prove every later in at + 1..originals.size {
      not original.is_absence_of(originals[later].stop)
    }

    changed.add_one_off(OneOff { ..original, number: changed.next_number(), issue })
  }

  changed
}

// It's refused if a repeat would be broken and its original isn't, and the first is named.
pub fn repeated(plan: Plan, issue: Issue) -> Plan {
  spec own = plan.one_offs_in(issue)

  claim if succeeds { identical(result, with_repeats(plan, issue)) }

  // Nothing is broken by a press that wasn't already, either here or in the issue before.
  claim if succeeds and Issue.of(issue - 1) is some(before) {
    every it in broken_in(result, issue) {
      broken_in(plan, issue).has(it) or any was in broken_in(plan, before) { was.is_like(it) }
    }
  }

  // An issue that had no one-offs is never refused, and gets exactly the links of the one before.
  claim if own.is_empty() { succeeds }
  claim if succeeds and own.is_empty() and Issue.of(issue - 1) is some(before) {
    are_alike(result.one_offs_in(issue), plan.one_offs_in(before))
      and if map_of(result, issue) returns now and map_of(plan, before) returns earlier {
        identical(now.chain, earlier.chain)
      }
  }

  changed = with_repeats(plan, issue)
  repeats = changed.one_offs_in(issue)[plan.one_offs_in(issue).size..]
  (broken, broken_earlier) = (broken_in(changed, issue), broken_before(plan, issue))
  proof {
    if own.is_empty() and Issue.of(issue - 1) is some(before) {
      issue_map.alike_issues_match(changed, issue, plan, before)
    }
  }

  for at, original in to_repeat(plan, issue) {
    if broken.has(repeats[at]) and not broken_earlier.has(original) {
      fail WouldBreak { repeat: repeats[at] }
    }
  }

  changed
}

spec fn is_followed_by(own: [OneOff], originals: [OneOff], all: [OneOff]) -> Bool {
  all.size >= own.size and all[..own.size] == own and are_alike(all[own.size..], originals)
}
