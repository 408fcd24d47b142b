// An issue's map is the usual map with that issue's one-offs applied, oldest first. It's a plan
// like any other, so the rules about loops, suppliers and counts hold for it too.
import ./chain { Link, StopId }
import ./cover { can_cover, covered }
import ./counts { is_idle, is_stranded, totals }
import ./issue { Issue }
import ./one_off { OneOff, are_alike, are_distinct }
import ./plan { Plan, has_same_usual_map, printer }

part issue_map_proofs

// What's wrong with the cover or supplier of a one-off that's broken.
pub type Fault = gone | away | same_stop | wrong_kind | forms_loop

// Whoever is away has been taken off `map`, just as if it were for good.
data Outcome { map: Plan, broken: Map<OneOff, Fault> }

// `map` is what the `older` one-offs have left. It's none if this one works there.
fn fault_of(map: Plan, one_off: OneOff, older: [OneOff]) -> Fault? {
  spec role = map.role(one_off.stop)
  claim if role == :carrier or (role == :round and one_off.change == :link) {
    (result is not none)
      == (one_off.helper is some(id)
        and (map.role(id) is not some(:source | :carrier)
          or id == one_off.stop
          or (one_off.change == :link and map.chain.passes_through(id, one_off.stop))))
  }

  (stop, helper) = (one_off.stop, try one_off.helper)
  if not map.stops.has(helper) {
    return if older.any(it => it.is_absence_of(helper)) { :away } else { :gone }
  }

  if helper == stop { return :same_stop }
  match one_off.change {
    :absence if not can_cover(map, stop, helper) => :wrong_kind
    :link if not map.fits(Link { from: helper, to: stop }) => :wrong_kind
    :link if map.chain.passes_through(helper, stop) => :forms_loop
    else => none
  }
}

// A broken one-off is applied with Nobody as its cover or supplier, and its fault is returned.
fn apply(edit map: Plan, one_off: OneOff, older: [OneOff]) -> Fault? {
  spec stand_in = if fault_of(old map, one_off, older) is none { one_off.helper } else { none }

  claim if succeeds { result == fault_of(old map, one_off, older) }

  // Nothing that has happened to its cover or supplier can block it.
  claim if (old map).subscriptions.is_empty() and one_off.stop != printer { succeeds }
  claim if succeeds {
    every id: StopId {
      map.stops.get(id) == if one_off.is_absence_of(id) { none } else { (old map).stops.get(id) }
    }
  }

  // A link changes no other, and whoever collected from someone who's away goes to their cover.
  claim if succeeds and one_off.change == :link {
    every id: StopId {
      map.supplier(id) == if id == one_off.stop { stand_in } else { (old map).supplier(id) }
    }
  }

  claim if succeeds and one_off.change == :absence {
    every id: StopId {
      was = (old map).supplier(id)
      id == one_off.stop
        or id == stand_in
        or map.supplier(id) == if was == one_off.stop { stand_in } else { was }
    }
  }

  // An absence that's covered strands nobody who was getting their copies.
  claim if succeeds and one_off.change == :absence and stand_in is not none {
    every id: StopId {
      id == one_off.stop or is_stranded(old map, id) or not is_stranded(map, id)
    }
  }

  fault = fault_of(map, one_off, older)
  helper = if fault is none { one_off.helper } else { none }
  match (one_off.change, helper) {
    (:absence, some(cover)) => map = covered(map, one_off.stop, cover)
    (:absence, none) => map.remove_stop(one_off.stop)
    (:link, some(from)) => map.relink(Link { from, to: one_off.stop })
    (:link, none) => map.cut(one_off.stop)
  }

  fault
}

fn applied(take usual: Plan, one_offs: [OneOff]) -> Outcome {
  proved require usual.subscriptions.is_empty() and every it in one_offs { it.stop != printer }
  decreases one_offs.size
  claim never panics except ["deep recursion"]
  claim terminates
  claim result.map.subscriptions.is_empty()
  claim every id: StopId {
    result.map.stops.get(id)
      == if one_offs.any(it => it.is_absence_of(id)) { none } else { usual.stops.get(id) }
  }

  claim if one_offs.is_empty() { identical(result.map, usual) }
  claim every it, _ in result.broken { one_offs.has(it) }

  newest = one_offs.last() else return Outcome { map: usual, broken: Map() }
  older = one_offs[..one_offs.size - 1]
  var outcome = applied(usual, older)
  fault = apply(edit outcome.map, newest, older) catch _ {
    panic("one that can't be applied counts as Nobody")
  }

  if fault is some(it) { outcome.broken[newest] = it }
  outcome
}

fn outcome_of(plan: Plan, issue: Issue) -> Outcome { applied(plan.bare(), plan.one_offs_in(issue)) }

// It has every stop, even one who's away, and no one-offs of its own.
pub fn map_of(plan: Plan, issue: Issue) -> Plan {
  claim never panics except ["deep recursion"]
  claim identical(result.stops, plan.stops) and result.subscriptions == plan.subscriptions
  claim if plan.one_offs_in(issue).is_empty() { identical(result.chain, plan.chain) }

  // Nothing passes through someone who's away.
  claim every to, from in result.chain.suppliers {
    not plan.is_away(to, issue) and not plan.is_away(from, issue)
  }

  plan.with_links_of(outcome_of(plan, issue).map)
}

// An issue's broken one-offs, oldest first, each with its fault.
pub fn broken_in(plan: Plan, issue: Issue) -> Map<OneOff, Fault> { outcome_of(plan, issue).broken }

// The first issue, from this one on, with a one-off that's broken after a change but wasn't before.
pub fn first_newly_broken(before: Plan, after: Plan, from: Issue) -> Issue? {
  claim if result is some(first) { first >= from and is_newly_broken(before, after, first) }
  claim every it in after.one_offs {
    if it.issue >= from and is_newly_broken(before, after, it.issue) {
      result is some(first) and first <= it.issue
    }
  }

  issues = Set.of(after.one_offs.map(it => it.issue)).keys()
  issues.filter(it => it >= from and is_newly_broken(before, after, it)).min()
}

fn is_newly_broken(before: Plan, after: Plan, issue: Issue) -> Bool {
  broken_in(after, issue)
    .any((it, _) => not broken_in(before, issue).any((was, _) => was.number == it.number))
}

// So making or cancelling a one-off can't change another issue's map.
pub proof fn depends_on_no_other_issue(before: Plan, after: Plan, issue: Issue) {
  require has_same_usual_map(before, after)
    and before.one_offs_in(issue) == after.one_offs_in(issue)
  claim identical(map_of(before, issue), map_of(after, issue))
}

// Whatever the one-offs are, no paid copy goes missing, and none is left with someone who's away.
pub proof fn no_copy_goes_missing(plan: Plan, issue: Issue, id: StopId) {
  spec sums = totals(map_of(plan, issue), issue)
  claim sums.on_their_way + sums.stranded == plan.subscriptions.count(it => it.gets_copy(issue))
  claim if plan.is_away(id, issue) { is_idle(map_of(plan, issue), id) }
}
