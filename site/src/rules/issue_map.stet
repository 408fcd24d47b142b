// An issue's map is the usual map with that issue's one-offs applied, oldest first. It's a plan
// like any other, so the rules about loops, suppliers and counts hold for it too.
import ./chain { Link, StopId }
import ./cover { can_cover, covered }
import ./issue { Issue }
import ./one_off { OneOff }
import ./plan { Plan }

// Whoever is away has been taken off `map`, just as if it were for good.
data Outcome { map: Plan, broken: List<OneOff> }

fn is_broken(map: Plan, one_off: OneOff) -> Bool {
  helper = one_off.helper else return false
  match one_off.change {
    :absence => not can_cover(map, one_off.stop, helper)
    :link => not map.can_relink(Link { from: helper, to: one_off.stop })
  }
}

fn apply(edit map: Plan, one_off: OneOff) {
  helper = if is_broken(map, one_off) { none } else { one_off.helper }
  match (one_off.change, helper) {
    (:absence, some(cover)) => map = covered(map, one_off.stop, cover)
    (:absence, none) => map.remove_stop(one_off.stop)
    (:link, some(from)) => map.relink(Link { from, to: one_off.stop })
    (:link, none) => map.cut(one_off.stop)
  }
}

fn applied(take usual: Plan, one_offs: [OneOff]) -> Outcome {
  newest = one_offs.last() else return Outcome { map: usual, broken: [] }
  var outcome = applied(usual, one_offs[..one_offs.size - 1])
  if is_broken(outcome.map, newest) { outcome.broken.push(newest) }
  apply(edit outcome.map, newest) catch _ { panic("one that can't be applied counts as Nobody") }
  outcome
}

fn outcome_of(plan: Plan, issue: Issue) -> Outcome { applied(plan.bare(), plan.one_offs_in(issue)) }

// It has every stop, even one who's away, and no one-offs of its own.
pub fn map_of(plan: Plan, issue: Issue) -> Plan { plan.with_links_of(outcome_of(plan, issue).map) }

pub fn broken_in(plan: Plan, issue: Issue) -> List<OneOff> { outcome_of(plan, issue).broken }

// The first issue, from this one on, with a one-off that's broken after a change but wasn't before.
pub fn first_newly_broken(before: Plan, after: Plan, from: Issue) -> Issue? {
  issues = Set.of(after.one_offs.map(it => it.issue)).keys()
  issues.filter(it => it >= from and is_newly_broken(before, after, it)).min()
}

fn is_newly_broken(before: Plan, after: Plan, issue: Issue) -> Bool {
  broken_in(after, issue)
    .any(it => not broken_in(before, issue).any(was => was.number == it.number))
}
