// An issue takes on the one-offs of the issue just before it, as ordinary one-offs of its own.
import ./chain { StopId }
import ./issue { Issue }
import ./issue_map { Fault, broken_in, map_of }
import ./one_off { OneOff, are_alike, are_distinct }
import ./plan { Plan, absences_are_final, has_same_usual_map }

// A press is refused because this repeat would be broken.
pub data WouldBreak { repeat: OneOff, fault: Fault }

// The first issue has none before it.
pub fn one_offs_before(plan: Plan, issue: Issue) -> List<OneOff> {
  claim result == plan.one_offs.filter(it => it.issue + 1 == issue)

  plan.one_offs_in(Issue.of(issue - 1) else return [])
}

fn broken_before(plan: Plan, issue: Issue) -> Map<OneOff, Fault> {
  broken_in(plan, Issue.of(issue - 1) else return Map())
}

// The one-offs that are broken in an issue, and in the one before it.
data Broken { here: Map<OneOff, Fault>, before: Map<OneOff, Fault> }

fn Broken.new(plan: Plan, issue: Issue) -> Broken {
  Broken { here: broken_in(plan, issue), before: broken_before(plan, issue) }
}

fn Broken.is_worse(self, one_off: OneOff, earlier: OneOff) -> Bool {
  @here.has(one_off) and not @before.has(earlier)
}

fn newest_about(one_offs: [OneOff], stop: StopId) -> OneOff? {
  one_offs.last_where(it => it.stop == stop)
}

// Nothing more can happen to someone who's away. And a link that's made a second time would be
// broken if its supplier had gone away in between, as they may have by the first press. But a link
// that worked in the issue before, and is broken in this one, has dealt with nothing.
fn is_dealt_with(plan: Plan, issue: Issue, stop: StopId, broken: Broken) -> Bool {
  if plan.is_away(stop, issue) { return true }
  own = newest_about(plan.one_offs_in(issue), stop) else return false
  earlier = newest_about(one_offs_before(plan, issue), stop) else return false
  own.is_like(earlier) and not broken.is_worse(own, earlier)
}

pub fn to_repeat(plan: Plan, issue: Issue) -> List<OneOff> {
  // Only a stop that has one-offs of its own in this issue is ever left out.
  claim every it in one_offs_before(plan, issue) {
    result.has(it) or any own in plan.one_offs_in(issue) { own.stop == it.stop }
  }

  claim if plan.one_offs_in(issue).is_empty() { result == one_offs_before(plan, issue) }

  // So each can be added in its turn.
  claim absences_are_final(result)
  claim every it in result { plan.one_offs.has(it) }
  claim every it in result { it.issue + 1 == issue and not plan.is_away(it.stop, issue) }

  broken = Broken(plan, issue)
  one_offs_before(plan, issue).filter(it => not is_dealt_with(plan, issue, it.stop, broken))
}

// The plan as it would be if the press weren't refused.
fn with_repeats(plan: Plan, issue: Issue) -> Plan {
  spec own = plan.one_offs_in(issue)

  claim succeeds and gains_just_repeats(plan, result, issue)
  claim if succeeds and own.is_empty() { are_distinct(result.one_offs_in(issue)) }

  var changed = copy plan
  originals = to_repeat(plan, issue)
  for at, original in originals {
    invariant has_same_usual_map(changed, plan)
    invariant every other: Issue {
      other == issue or changed.one_offs_in(other) == plan.one_offs_in(other)
    }

    invariant is_followed_by(own, originals[..at], changed.one_offs_in(issue))
    invariant if own.is_empty() {
      are_distinct(changed.one_offs_in(issue))
        and every it in changed.one_offs_in(issue) { it.number < changed.next_number() }
    }

    invariant every later in at..originals.size {
      not changed.is_away(originals[later].stop, issue)
    }

    prove every later in at + 1..originals.size {
      not original.is_absence_of(originals[later].stop)
    }

    changed.add_one_off(OneOff { ..original, number: changed.next_number(), issue })
  }

  changed
}

pub fn repeated(plan: Plan, issue: Issue) -> Plan {
  spec own = plan.one_offs_in(issue)

  // It's refused just when a repeat would be broken, and isn't in the issue before.
  claim if with_repeats(plan, issue) returns trial { fails == breaks_a_repeat(plan, trial, issue) }
  claim if succeeds {
    gains_just_repeats(plan, result, issue) and not breaks_a_repeat(plan, result, issue)
  }

  // Nothing is broken by a press that wasn't already, either here or in the issue before.
  claim if succeeds and Issue.of(issue - 1) is some(before) {
    every it, _ in broken_in(result, issue) {
      broken_in(plan, issue).has(it) or any was, _ in broken_in(plan, before) { was.is_like(it) }
    }
  }

  // An issue that had no one-offs is never refused, and gets exactly the links of the one before.
  claim if own.is_empty() { succeeds }
  claim if succeeds and own.is_empty() and Issue.of(issue - 1) is some(before) {
    are_alike(result.one_offs_in(issue), plan.one_offs_in(before))
      and if map_of(result, issue) returns now and map_of(plan, before) returns earlier {
        identical(now.chain, earlier.chain)
      }
  }

  (changed, originals) = (with_repeats(plan, issue), to_repeat(plan, issue))
  repeats = changed.one_offs_in(issue)[plan.one_offs_in(issue).size..]
  broken = Broken { here: broken_in(changed, issue), before: broken_before(plan, issue) }
  proof {
    issue_map.older_ones_keep_working(plan, changed, issue)
    if own.is_empty() and Issue.of(issue - 1) is some(before) {
      // The two issues then have the same one-offs, so they have the same links and breaks.
      issue_map.alike_issues_match(changed, issue, plan, before)
      issue_map.alike_issues_break_alike(changed, issue, plan, before)
    }
  }

  for at, original in originals {
    invariant every i in 0..at { not broken.is_worse(repeats[i], originals[i]) }

    repeat = repeats[at]
    if broken.is_worse(repeat, original) { fail WouldBreak { repeat, fault: broken.here[repeat] } }
  }

  prove every at in 0..repeats.size {
    not broken.is_worse(repeats[at], originals[at]) and originals[at].is_like(repeats[at])
  }

  prove every it in repeats {
    not broken.here.has(it) or any was, _ in broken.before { was.is_like(it) }
  }

  changed
}

// The usual map and every other issue stay as they were. The repeats come in their order, after
// the issue's own, each with its cover or supplier.
spec fn gains_just_repeats(plan: Plan, after: Plan, issue: Issue) -> Bool {
  has_same_usual_map(after, plan)
    and is_followed_by(plan.one_offs_in(issue), to_repeat(plan, issue), after.one_offs_in(issue))
    and every other: Issue {
      other == issue or after.one_offs_in(other) == plan.one_offs_in(other)
    }
}

spec fn is_followed_by(own: [OneOff], originals: [OneOff], all: [OneOff]) -> Bool {
  all.size >= own.size and all[..own.size] == own and are_alike(all[own.size..], originals)
}

spec fn breaks_a_repeat(plan: Plan, after: Plan, issue: Issue) -> Bool {
  any at, original in to_repeat(plan, issue) {
    broken_in(after, issue).has(after.one_offs_in(issue)[plan.one_offs_in(issue).size + at])
      and not broken_before(plan, issue).has(original)
  }
}

// A second press finds nothing to repeat.
pub proof fn one_press_is_enough(plan: Plan, issue: Issue) {
  claim if repeated(plan, issue) returns after and to_repeat(after, issue) returns rest {
    rest.is_empty()
  }

  if repeated(plan, issue) returns after and to_repeat(after, issue) returns rest {
    spec (was, now) = (Broken(plan, issue), Broken(after, issue))
    prove rest
      == one_offs_before(after, issue).filter(it => not is_dealt_with(after, issue, it.stop, now))
    if Issue.of(issue - 1) is some(before) {
      prove after.one_offs_in(before) == plan.one_offs_in(before)
      prove one_offs_before(after, issue) == one_offs_before(plan, issue)
      prove identical(after.bare(), plan.bare())
      prove now.before == was.before
      issue_map.older_ones_keep_working(plan, after, issue)
      spec (own, all) = (plan.one_offs_in(issue), after.one_offs_in(issue))
      spec originals =
        one_offs_before(plan, issue).filter(it => not is_dealt_with(plan, issue, it.stop, was))
      prove originals == to_repeat(plan, issue)
      prove is_followed_by(own, originals, all)
      prove every it, _ in now.here { was.here.has(it) or all[own.size..].has(it) }
      prove every at, original in originals { not now.is_worse(all[own.size + at], original) }
      prove every it in one_offs_before(plan, issue) {
        is_dealt_with(after, issue, it.stop, now)
      } by {
        press_deals_with(plan, after, issue, it.stop, was, now)
      }
    }
  }
}

proof fn press_deals_with(
  plan: Plan,
  after: Plan,
  issue: Issue,
  stop: StopId,
  was: Broken,
  now: Broken,
) {
  spec (own, all) = (plan.one_offs_in(issue), after.one_offs_in(issue))
  spec earlier = one_offs_before(plan, issue)
  spec originals = earlier.filter(it => not is_dealt_with(plan, issue, it.stop, was))

  require one_offs_before(after, issue) == earlier and earlier.any(it => it.stop == stop)
  require is_followed_by(own, originals, all) and now.before == was.before
  require every it, _ in now.here { was.here.has(it) or all[own.size..].has(it) }
  require every at, original in originals { not now.is_worse(all[own.size + at], original) }

  claim is_dealt_with(after, issue, stop, now)

  newest_is_repeated(own, originals, all, stop)
  if is_dealt_with(plan, issue, stop, was) {
    prove every it in originals { it.stop != stop }
    prove every it in all[own.size..] { it.stop != stop }
    prove if plan.is_away(stop, issue) { all.any(it => it.is_absence_of(stop)) }
  } else {
    newest_is_kept(plan, issue, earlier, stop, was)
  }
}

proof fn newest_is_kept(plan: Plan, issue: Issue, earlier: [OneOff], stop: StopId, broken: Broken) {
  require not is_dealt_with(plan, issue, stop, broken)
  claim newest_about(earlier.filter(it => not is_dealt_with(plan, issue, it.stop, broken)), stop)
    == newest_about(earlier, stop)

  if earlier.size > 0 {
    newest_is_kept(plan, issue, earlier[..earlier.size - 1], stop, broken)
  }
}

proof fn newest_is_repeated(own: [OneOff], originals: [OneOff], all: [OneOff], stop: StopId) {
  require is_followed_by(own, originals, all)
  claim if originals.find_last_where(it => it.stop == stop) is some(at) {
    newest_about(originals, stop) == originals[at] and newest_about(all, stop) == all[own.size + at]
  } else {
    newest_about(all, stop) == newest_about(own, stop)
  }
}
