import ./chain { Link }
import ./cover { covered }
import ./fixtures {
  Edit, Supplier, edited_plan, ferry, glen, hill, islet, newcomer, porch, shore, small_plan, van,
}
import ./plan { printer }
import ./stop { Stop }
import ./subscription { Subscription }

fn hill_by_van() -> Plan {
  var plan = small_plan()
  plan.relink(Link { from: van, to: hill })
  plan
}

test "a move needs calls to the three at its ends, and not to the printer above them" {
  expect CallLog(small_plan()).calls_to_make(hill_by_van(), 49) == [van, porch, hill]
}

test "those downstream need a call only for as long as they're stranded" {
  log = CallLog(small_plan())
  var plan = small_plan()
  plan.remove_stop(van)
  expect log.calls_to_make(plan, 49) == [printer, porch, hill, glen, shore, van]
  plan.link(Link { from: ferry, to: porch })
  expect log.calls_to_make(plan, 49) == [printer, porch, ferry, shore, van]
}

test "when a change is taken back, only those who heard of it need a call" {
  var log = CallLog(small_plan())
  log.tell(porch, hill_by_van(), 49)
  expect log.calls_to_make(hill_by_van(), 49) == [van, hill]
  expect log.calls_to_make(small_plan(), 49) == [porch]
}

test "a new carrier needs a call once it has a link, and another if it's then dropped" {
  var log = CallLog(small_plan()), plan = small_plan()
  plan.add_stop(newcomer, Stop { kind: :van, name: "Bus", person: "Bo" })
  expect log.calls_to_make(plan, 49) == []
  plan.link(Link { from: ferry, to: newcomer })
  expect log.calls_to_make(plan, 49) == [ferry, newcomer]
  log.tell(newcomer, plan, 49)
  expect log.calls_to_make(small_plan(), 49) == [newcomer]
}

test "a new driver changes the van's handovers, but a new name or number doesn't" {
  log = CallLog(small_plan())
  var plan = small_plan()
  plan.edit_stop(van, Stop { kind: :van, name: "Red van", person: "Vera" })
  expect log.calls_to_make(plan, 49) == []
  plan.edit_stop(van, Stop { kind: :van, name: "Red van", person: "Walt" })
  expect log.calls_to_make(plan, 49) == [printer, van, porch, shore]
}

test "a change to the slips alone needs calls, for the issue that it's in" {
  var log = CallLog(small_plan()), plan = small_plan()
  for id, _ in plan.stops { log.tell(id, plan, 50) }
  last = plan.subscriptions.size - 1
  plan.edit_subscription(last, Subscription { ..plan.subscriptions[last], last: 62 })
  expect log.calls_to_make(plan, 49) == []
  expect log.calls_to_make(plan, 50) == [printer, ferry, islet]
}

test "each person knows the last plan that they were told" (calls: List<(Supplier, Edit)>) {
  var log = CallLog(small_plan()), known = List.filled(4, small_plan())
  for (id, change) in calls {
    known[id] = edited_plan([change])
    log.tell(id, known[id], 49)
  }

  for id, plan in known { expect log.expected_by(id, 49) == briefing_of(plan, id, 49) }
  expect log.briefings.size <= 4
}

fn ferry_with_helpers(ids: [StopId]) -> Plan {
  var plan = small_plan()
  for id in ids {
    plan.add_stop(id, Stop { kind: :volunteer, name: "Helper {id}" })
    plan.link(Link { from: ferry, to: id })
  }

  plan
}

test "a call is ticked off even if another was told the same stops in a different order" {
  (first, second) = (newcomer, newcomer + 1)
  var log = CallLog(small_plan())
  log.tell(first, ferry_with_helpers([first, second]), 49)
  log.tell(ferry, ferry_with_helpers([second, first]), 49)
  expect log.calls_to_make(ferry_with_helpers([second, first]), 49) == [second]
}

fn make_all_calls(edit log: CallLog, plan: Plan) {
  for id in log.calls_to_make(plan, 49) { log.tell(id, plan, 49) }
}

test "the log doesn't keep a whole map for each carrier who has come and gone" {
  var log = CallLog(small_plan()), plan = small_plan(), sizes = List<Size>()
  for id in 10..40 {
    plan.add_stop(id, Stop { kind: :volunteer, name: "Helper {id}" })
    plan = covered(plan, if id == 10 { ferry } else { id - 1 }, id)
    make_all_calls(edit log, plan)
    sizes.push(json.encode(log).size)
  }

  // All that's kept of each is that they were told that they're off the map.
  for i in 2..sizes.size { expect sizes[i] - sizes[i - 1] <= 70 }
}

test "once the calls are made, duties are kept only for the present stops" (
  days: List<List<Edit>>,
) {
  var log = CallLog(small_plan()), edits: List<Edit> = [:add(newcomer), :link(van, newcomer)]
  for day in days {
    edits.extend(day)
    plan = edited_plan(edits)
    make_all_calls(edit log, plan)
    expect log.calls_to_make(plan, 49) == []
    for id, by_issue in log.briefings {
      expect by_issue.keys() == [49] and (plan.stops.has(id) or by_issue[49].duties.is_idle())
    }
  }
}
