// A link or a cut is judged on one issue's map, and is made for that issue or for every issue.
import ./chain { Link, StopId }
import ./issue { Issue }
import ./issue_map { map_of }
import ./one_off { OneOff }
import ./plan { Plan, Refusal, has_same_usual_map }

// `from` is none for a cut.
pub data Move { from: StopId?, to: StopId, issue: Issue }

pub type Scope = one_issue | every_issue

// A link suits its issue's map, and is refused for every issue because the usual map would loop.
pub data UsualLoop { link: Link, issue: Issue }

// In an issue that's already unusual, she's most likely still working around that.
pub fn likely_scope(plan: Plan, issue: Issue) -> Scope {
  if plan.one_offs_in(issue).is_empty() { :every_issue } else { :one_issue }
}

pub fn moved(plan: Plan, move: Move, scope: Scope) -> Plan {
  spec shown = map_of(plan, move.issue)
  claim succeeds
    == (not plan.is_away(move.to, move.issue)
      and if move.from is some(from) {
        link = Link { from, to: move.to }
        not plan.is_away(from, move.issue)
          and shown.can_relink(link)
          and (scope == :one_issue or plan.can_relink(link))
      })

  // A one-off changes that one link of that one issue's map, and nothing else.
  claim if succeeds and scope == :one_issue {
    if map_of(result, move.issue) returns now { is_moved(shown, now, move) }
  }

  claim if succeeds and scope == :one_issue {
    has_same_usual_map(result, plan) and every other: Issue {
      other == move.issue or result.one_offs_in(other) == plan.one_offs_in(other)
    }
  }

  claim if succeeds and scope == :every_issue {
    is_moved(plan, result, move)
      and result.one_offs == plan.one_offs.filter(
        it => not (it.issue == move.issue and it.change == :link and it.stop == move.to)
      )
  }

  Move { from, to, issue } = move
  if plan.is_away(to, issue) { fail Refusal.away(to, issue) }
  if from is some(id) and plan.is_away(id, issue) { fail Refusal.away(id, issue) }
  var trial = map_of(plan, issue)
  is_already_so = trial.supplier(to) == from
  make(edit trial, move)

  var changed = copy plan
  if scope == :every_issue {
    if from is some(id) and plan.chain.passes_through(id, to) {
      fail UsualLoop { link: Link { from: id, to }, issue }
    }

    make(edit changed, move)
    changed.end_one_off_links(to, issue)
  } else if not is_already_so {
    one_off = OneOff { number: plan.next_number(), issue, change: :link, stop: to, helper: from }
    changed.add_one_off(one_off)
    proof issue_map.newest_link_holds(plan, changed, one_off)
  }

  changed
}

spec fn is_moved(before: Plan, after: Plan, move: Move) -> Bool {
  identical(after.stops, before.stops)
    and after.subscriptions == before.subscriptions
    and every id: StopId {
      after.supplier(id) == if id == move.to { move.from } else { before.supplier(id) }
    }
}

fn make(edit plan: Plan, move: Move) {
  if move.from is some(from) { plan.relink(Link { from, to: move.to }) } else { plan.cut(move.to) }
}
