// A carrier is away for a run of issues, each of which gets an absence of its own.
import ./chain { StopId }
import ./cover { check_cover }
import ./issue { Issue, issues_a_year }
import ./one_off { OneOff }
import ./plan { Plan, Refusal }

pub data Span { first: Issue, last: Issue } where first <= last < first + issues_a_year

// The first of these issues in which either of the two is already away.
pub fn first_clash(plan: Plan, span: Span, carrier: StopId, cover: StopId?) -> Issue? {
  for issue in span.first..=span.last {
    if plan.is_away(carrier, issue) { return issue }
    if cover is some(id) and plan.is_away(id, issue) { return issue }
  }

  none
}

pub fn sent_away(plan: Plan, span: Span, carrier: StopId, cover: StopId?) -> Plan {
  if cover is some(id) { check_cover(plan, carrier, id) }
  if first_clash(plan, span, carrier, cover) is some(issue) {
    fail Refusal.away(
      if cover is some(id) and plan.is_away(id, issue) { id } else { carrier },
      issue,
    )
  }

  var changed = copy plan
  for issue in span.first..=span.last {
    number = changed.next_number()
    changed.add_one_off(OneOff { number, issue, change: :absence, stop: carrier, helper: cover })
  }

  changed
}
