// A link or a cut is judged on one issue's map, and is made for that issue or for every issue.
import ./chain { Link, StopId }
import ./issue { Issue }
import ./issue_map { map_of }
import ./one_off { OneOff }
import ./plan { Plan, Refusal }

// `from` is none for a cut.
pub data Move { from: StopId?, to: StopId, issue: Issue }

pub type Scope = one_issue | every_issue

// In an issue that's already unusual, she's most likely still working around that.
pub fn likely_scope(plan: Plan, issue: Issue) -> Scope {
  if plan.one_offs_in(issue).is_empty() { :every_issue } else { :one_issue }
}

pub fn moved(plan: Plan, move: Move, scope: Scope) -> Plan {
  Move { from, to, issue } = move
  if plan.is_away(to, issue) { fail Refusal.away(to, issue) }
  if from is some(id) and plan.is_away(id, issue) { fail Refusal.away(id, issue) }
  var trial = map_of(plan, issue)
  is_already_so = trial.supplier(to) == from
  make(edit trial, move)

  var changed = copy plan
  if scope == :every_issue {
    make(edit changed, move)
    changed.end_one_off_links(to, issue)
  } else if not is_already_so {
    changed.add_one_off(OneOff {
      number: plan.next_number(),
      issue,
      change: :link,
      stop: to,
      helper: from,
    })
  }

  changed
}

fn make(edit plan: Plan, move: Move) {
  if move.from is some(from) { plan.relink(Link { from, to: move.to }) } else { plan.cut(move.to) }
}
