// A carrier is away for a run of issues, each of which gets an absence of its own.
import ./chain { StopId }
import ./cover { can_cover, check_cover }
import ./issue { Issue, issues_a_year }
import ./one_off { OneOff }
import ./plan { Plan, Refusal, has_same_usual_map }

pub data Span { first: Issue, last: Issue } where first <= last < first + issues_a_year

spec fn Span.has(self, issue: Int) -> Bool { @first <= issue <= @last }

spec fn is_either_away(plan: Plan, issue: Issue, carrier: StopId, cover: StopId?) -> Bool {
  any it in plan.one_offs {
    it.issue == issue and it.change == :absence and (it.stop == carrier or it.stop == cover)
  }
}

// The first of these issues in which either of the two is already away.
pub fn first_clash(plan: Plan, span: Span, carrier: StopId, cover: StopId?) -> Issue? {
  claim if result is some(first) {
    span.has(first) and is_either_away(plan, first, carrier, cover)
  }

  claim every issue: Issue {
    if span.has(issue) and is_either_away(plan, issue, carrier, cover) {
      result is some(first) and first <= issue
    }
  }

  for issue in span.first..=span.last {
    if plan.is_away(carrier, issue) { return issue }
    if cover is some(id) and plan.is_away(id, issue) { return issue }
  }

  none
}

pub fn sent_away(plan: Plan, span: Span, carrier: StopId, cover: StopId?) -> Plan {
  spec is_sound = if cover is some(id) {
    can_cover(plan, carrier, id)
  } else {
    plan.role(carrier) == :carrier
  }

  claim succeeds == (is_sound and first_clash(plan, span, carrier, cover) is none)
  claim if succeeds { has_same_usual_map(result, plan) }
  claim if succeeds {
    every issue: Issue {
      if span.has(issue) {
        gains_absence(plan, result, issue, carrier, cover)
      } else {
        result.one_offs_in(issue) == plan.one_offs_in(issue)
      }
    }
  }

  if cover is some(id) { check_cover(plan, carrier, id) }
  if first_clash(plan, span, carrier, cover) is some(issue) {
    fail Refusal.away(
      if cover is some(id) and plan.is_away(id, issue) { id } else { carrier },
      issue,
    )
  }

  var changed = copy plan
  for issue in span.first..=span.last {
    invariant issue == span.first or plan.role(carrier) == :carrier
    invariant every other: Issue {
      if span.first <= other < issue {
        gains_absence(plan, changed, other, carrier, cover)
      } else {
        changed.one_offs_in(other) == plan.one_offs_in(other)
      }
    }

    number = changed.next_number()
    changed.add_one_off(OneOff { number, issue, change: :absence, stop: carrier, helper: cover })
  }

  changed
}

// The issue keeps the one-offs that it had, and has this absence as its newest.
spec fn gains_absence(
  before: Plan,
  after: Plan,
  issue: Issue,
  carrier: StopId,
  cover: StopId?,
) -> Bool {
  newest = after.one_offs_in(issue).last() else return false
  newest.is_absence_of(carrier)
    and newest.helper == cover
    and after.one_offs_in(issue) == before.one_offs_in(issue) + [newest]
}
