import ./chain { Link }
import ./fixtures { Edit, edited_plan, ferry, glen, hill, porch, shore, small_plan, van }

test "a load is what the rounds downstream need for that issue" {
  plan = small_plan()
  expect load_of(plan, hill, 49) == Load { copies: 25, slips: 3 }
  expect load_of(plan, van, 48) == Load { copies: 45, slips: 2 }
  expect load_of(plan, van, 49) == Load { copies: 63, slips: 4 }
  expect load_of(plan, printer, 50) == Load { copies: 70, slips: 7 }
  expect load_of(plan, printer, 9999) == Load {}
}

test "copies are stranded when their carrier goes, until they're linked again" {
  var plan = small_plan()
  plan.remove_stop(van)
  expect unsupplied(plan) == [porch, shore] and is_stranded(plan, glen)
  expect totals(plan, 49) == Totals { paid: 70, on_their_way: 7, stranded: 63, slips: 4 }

  plan.link(Link { from: ferry, to: porch })
  expect unsupplied(plan) == [shore] and not is_stranded(plan, glen)
  expect totals(plan, 49) == Totals { paid: 70, on_their_way: 50, stranded: 20, slips: 4 }
}

// The code follows each subscription upstream. This model goes the other way.
fn copies_below(plan: Plan, id: StopId) -> Int {
  own = plan.subscriptions.count(it => it.round == id and it.first <= 49 and 49 <= it.last)
  own
    + plan.chain.links().sum(link => if link.from == id { copies_below(plan, link.to) } else { 0 })
}

test "loads match a count that's made from the top down" (edits: List<Edit>) {
  plan = edited_plan(edits)
  for id, _ in plan.stops {
    expect load_of(plan, id, 49).copies == copies_below(plan, id)
  }

  expect totals(plan, 49).stranded == 70 - copies_below(plan, printer)
}
