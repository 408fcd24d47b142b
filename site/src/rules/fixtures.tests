// A plan that's small enough to count by hand.
//
//     Press → Van → Porch → Hill
//                 ↘       ↘ Glen
//                   Shore
//           → Ferry → Islet
import ./chain { Link, StopId }
import ./issue { Issue }
import ./one_off { Change, OneOff }
import ./plan { Plan, printer }
import ./stop { Stop }
import ./subscription { Subscription }

pub const van: StopId = 1
pub const porch: StopId = 2
pub const ferry: StopId = 3
pub const hill: StopId = 4
pub const glen: StopId = 5
pub const shore: StopId = 6
pub const islet: StopId = 7

// The first stop that's added to it.
pub const newcomer: StopId = 8

// The ranges that generated ids are drawn from. They're small, so that two often name the same
// stop.
pub type Supplier = Int where printer <= it <= ferry
pub type Carrier = Int where van <= it <= ferry

// The small plan's stops and two newcomers.
pub type Place = Int where printer <= it <= newcomer + 1

// These leave room for four newcomers, so some usually name no stop.
pub type FewIds = Int where printer <= it <= newcomer + 3

// Copies, with slips in parentheses:
//
//     issue   Hill     Glen   Shore     Islet
//     48      27 (2)   18     0         7 (0)
//     49      25 (3)   18     20 (1)    7 (0)
//     50      22       22     19        7 (7)
pub fn small_plan() -> Plan {
  var plan = Plan(Stop { kind: :printer, name: "Press" })
  add(
    edit plan,
    van,
    Stop { kind: :van, name: "Van", person: "Vera", phone: "07700 900001" },
    printer,
  )
  add(edit plan, porch, Stop { kind: :porch, name: "Porch" }, van)
  add(edit plan, ferry, Stop { kind: :ferry, name: "Ferry" }, printer)
  add(edit plan, hill, Stop { kind: :round, name: "Hill" }, porch)
  add(edit plan, glen, Stop { kind: :round, name: "Glen" }, porch)
  add(edit plan, shore, Stop { kind: :round, name: "Shore" }, van)
  add(edit plan, islet, Stop { kind: :round, name: "Islet" }, ferry)
  subscribe(edit plan, hill, 22, 40, 60)
  subscribe(edit plan, hill, 3, 38, 49)
  subscribe(edit plan, hill, 2, 37, 48)
  subscribe(edit plan, glen, 18, 40, 60)
  subscribe(edit plan, glen, 4, 50, 61)
  subscribe(edit plan, shore, 19, 49, 60)
  subscribe(edit plan, shore, 1, 49, 49)
  subscribe(edit plan, islet, 7, 39, 50)
  plan
}

fn add(edit plan: Plan, id: StopId, stop: Stop, from: StopId) {
  plan.add_stop(id, stop)
  plan.link(Link { from, to: id })
}

fn subscribe(edit plan: Plan, round: StopId, count: Int, first: Issue, last: Issue) {
  for _ in 0..count {
    plan.subscribe(Subscription {
      reader: "Reader {plan.subscriptions.size + 1}",
      round,
      first,
      last,
    })
  }
}

pub fn next_one_off(
  plan: Plan,
  issue: Issue,
  change: Change,
  stop: StopId,
  helper: StopId?,
) -> OneOff {
  OneOff { number: plan.next_number(), issue, change, stop, helper }
}

pub type Edit =
  | link(FewIds, FewIds)
  | relink(FewIds, FewIds)
  | cut(FewIds)
  | add(FewIds)
  | remove(FewIds)

// The small plan after some edits, of which any that are refused are skipped.
pub fn edited_plan(edits: [Edit]) -> Plan {
  var plan = small_plan()
  for change in edits {
    _ = apply(edit plan, change) catch _ { continue }
  }

  plan
}

fn apply(edit plan: Plan, change: Edit) {
  match change {
    :link(from, to) => plan.link(Link { from, to })
    :relink(from, to) => plan.relink(Link { from, to })
    :cut(to) => plan.cut(to)
    :add(id) => plan.add_stop(id, Stop { kind: :volunteer, name: "Helper {id}" })
    :remove(id) => plan.remove_stop(id)
  }
}
