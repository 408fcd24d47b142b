// An issue takes on the one-offs of the issue just before it, as ordinary one-offs of its own.
import ./chain { StopId }
import ./issue { Issue }
import ./issue_map { Fault, broken_in, map_of }
import ./one_off { OneOff, are_alike, are_distinct }
import ./plan { Plan, absences_are_final, has_same_usual_map }

part repeat_proofs

// A press is refused because this repeat would be broken.
pub data WouldBreak { repeat: OneOff, fault: Fault }

// The first issue has none before it.
pub fn one_offs_before(plan: Plan, issue: Issue) -> List<OneOff> {
  claim result == plan.one_offs.filter(it => it.issue + 1 == issue)

  plan.one_offs_in(Issue.of(issue - 1) else return [])
}

fn broken_before(plan: Plan, issue: Issue) -> Map<OneOff, Fault> {
  broken_in(plan, Issue.of(issue - 1) else return Map())
}

// The one-offs that are broken in an issue, and in the one before it.
data Breaks { here: Map<OneOff, Fault>, before: Map<OneOff, Fault> }

fn Breaks.new(plan: Plan, issue: Issue) -> Breaks {
  Breaks { here: broken_in(plan, issue), before: broken_before(plan, issue) }
}

// Whether a one-off is broken in this issue, though the one like it in the issue before works.
fn Breaks.is_broken_only_here(self, one_off: OneOff, earlier: OneOff) -> Bool {
  @here.has(one_off) and not @before.has(earlier)
}

fn newest_about(one_offs: [OneOff], stop: StopId) -> OneOff? {
  one_offs.last_where(it => it.stop == stop)
}

// A press leaves a stop out if repeating its one-offs could mend nothing. That's so if the stop is
// away, or if its newest one-off is the same in both issues and isn't broken only in this one.
fn is_dealt_with(plan: Plan, issue: Issue, stop: StopId, breaks: Breaks) -> Bool {
  if plan.is_away(stop, issue) { return true }
  own = newest_about(plan.one_offs_in(issue), stop) else return false
  earlier = newest_about(one_offs_before(plan, issue), stop) else return false
  own.is_like(earlier) and not breaks.is_broken_only_here(own, earlier)
}

pub fn to_repeat(plan: Plan, issue: Issue) -> List<OneOff> {
  // Only a stop that has one-offs of its own in this issue is ever left out.
  claim every it in one_offs_before(plan, issue) {
    result.has(it) or any own in plan.one_offs_in(issue) { own.stop == it.stop }
  }

  claim if plan.one_offs_in(issue).is_empty() { result == one_offs_before(plan, issue) }

  // So each can be added in its turn.
  claim absences_are_final(result)
  claim every it in result { plan.one_offs.has(it) }
  claim every it in result { it.issue + 1 == issue and not plan.is_away(it.stop, issue) }

  breaks = Breaks(plan, issue)
  one_offs_before(plan, issue).filter(it => not is_dealt_with(plan, issue, it.stop, breaks))
}

// The plan as it would be if the press weren't refused.
fn with_repeats(plan: Plan, issue: Issue) -> Plan {
  spec own = plan.one_offs_in(issue)

  claim succeeds and gains_just_repeats(plan, result, issue)
  claim if succeeds and own.is_empty() { are_distinct(result.one_offs_in(issue)) }

  var changed = copy plan
  originals = to_repeat(plan, issue)
  for at, original in originals {
    invariant is_partly_repeated(plan, changed, issue, originals, at)

    proof blocks_no_later_repeat(originals, at)
    changed.add_one_off(OneOff { ..original, number: changed.next_number(), issue })
  }

  changed
}

pub fn repeated(plan: Plan, issue: Issue) -> Plan {
  spec own = plan.one_offs_in(issue)

  // It's refused just when a repeat would be broken, and isn't in the issue before.
  claim if with_repeats(plan, issue) returns trial { fails == breaks_a_repeat(plan, trial, issue) }
  claim if succeeds {
    gains_just_repeats(plan, result, issue) and not breaks_a_repeat(plan, result, issue)
  }

  // Nothing is broken by a press that wasn't already, either here or in the issue before.
  claim if succeeds and Issue.of(issue - 1) is some(before) {
    every it, _ in broken_in(result, issue) {
      broken_in(plan, issue).has(it) or any was, _ in broken_in(plan, before) { was.is_like(it) }
    }
  }

  // An issue that had no one-offs is never refused, and gets exactly the links of the one before.
  claim if own.is_empty() { succeeds }
  claim if succeeds and own.is_empty() and Issue.of(issue - 1) is some(before) {
    are_alike(result.one_offs_in(issue), plan.one_offs_in(before))
      and if map_of(result, issue) returns now and map_of(plan, before) returns earlier {
        identical(now.chain, earlier.chain)
      }
  }

  (changed, originals) = (with_repeats(plan, issue), to_repeat(plan, issue))
  repeats = changed.one_offs_in(issue)[plan.one_offs_in(issue).size..]
  breaks = Breaks(changed, issue)
  proof compare_issues(plan, changed, issue)
  for at, repeat in repeats {
    invariant every i in 0..at { not breaks.is_broken_only_here(repeats[i], originals[i]) }

    if breaks.is_broken_only_here(repeat, originals[at]) {
      fail WouldBreak { repeat, fault: breaks.here[repeat] }
    }
  }

  proof breaks_nothing_new(plan, changed, issue)
  changed
}

// The usual map and every other issue stay as they were. The repeats come in their order, after
// the issue's own, each with its cover or supplier.
spec fn gains_just_repeats(plan: Plan, after: Plan, issue: Issue) -> Bool {
  has_same_usual_map(after, plan)
    and is_followed_by(plan.one_offs_in(issue), to_repeat(plan, issue), after.one_offs_in(issue))
    and every other: Issue {
      other == issue or after.one_offs_in(other) == plan.one_offs_in(other)
    }
}

spec fn is_followed_by(own: [OneOff], originals: [OneOff], all: [OneOff]) -> Bool {
  all.size >= own.size and all[..own.size] == own and are_alike(all[own.size..], originals)
}

spec fn breaks_a_repeat(plan: Plan, after: Plan, issue: Issue) -> Bool {
  any at, original in to_repeat(plan, issue) {
    broken_in(after, issue).has(after.one_offs_in(issue)[plan.one_offs_in(issue).size + at])
      and not broken_before(plan, issue).has(original)
  }
}

// A second press finds nothing to repeat.
pub proof fn one_press_is_enough(plan: Plan, issue: Issue) {
  claim if repeated(plan, issue) returns after and to_repeat(after, issue) returns rest {
    rest.is_empty()
  }

  second_press_finds_nothing(plan, issue)
}
