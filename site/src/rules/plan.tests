import ./chain { BadLink }
import ./fixtures {
  Edit, edited_plan, ferry, glen, hill, islet, newcomer, porch, shore, small_plan, van,
}

test "each bad link is refused for its own reason, and changes nothing" {
  var plan = small_plan()
  expect plan.relink(Link { from: porch, to: van }) fails BadLink.forms_loop(_)
  expect plan.link(Link { from: ferry, to: hill }) fails BadLink.second_supplier(_)
  expect plan.relink(Link { from: hill, to: glen }) fails Refusal.round_supplies(_)
  expect plan.link(Link { from: van, to: printer }) fails Refusal.printer_receives
  expect plan.link(Link { from: van, to: 99 }) fails Refusal.unknown_stop
  expect plan == small_plan()
}

test "removing a carrier keeps its rounds, their subscribers and the other links" {
  var plan = small_plan()
  plan.remove_stop(van)
  expect plan.stops.keys() == [printer, porch, ferry, hill, glen, shore, islet]
  expect plan.subscriptions == small_plan().subscriptions
  expect plan.supplier(porch) is none and plan.supplier(shore) is none
  expect plan.supplier(hill) == porch
}

test "the printer stays, and so does a round until it's empty" {
  var plan = small_plan()
  expect plan.remove_stop(printer) fails Refusal.printer_removed
  expect plan.remove_stop(islet) fails Refusal.has_subscribers(_)
  plan.add_stop(newcomer, Stop { kind: :round, name: "Moor" })
  plan.remove_stop(newcomer)
  expect plan == small_plan()
}

test "a stop keeps its role, and only a round has subscribers" {
  var plan = small_plan()
  plan.edit_stop(van, Stop { kind: :ferry, name: "Barge" })
  expect plan.edit_stop(hill, Stop { kind: :van, name: "Hill" }) fails Refusal.wrong_kind
  expect plan.add_stop(hill, Stop { kind: :van, name: "Bus" }) fails Refusal.id_in_use
  stray = Subscription { reader: "Ada", round: van, first: 1, last: 2 }
  expect plan.subscribe(stray) fails Refusal.wrong_kind
  expect plan.edit_subscription(0, stray) fails Refusal.wrong_kind
}

test "a saved plan reads back the same" (edits: List<Edit>) {
  plan = edited_plan(edits)
  expect json.try_decode<Plan>(json.encode(plan)) == plan
}

test "a saved plan that has a loop or a second supplier isn't read" {
  var saved = json.decode<SavedPlan>(json.encode(edited_plan([:cut(1)])))
  expect json.try_decode<Plan>(json.encode(saved)) is not none
  saved.links.push(each(Link { from: porch, to: van }, Link { from: ferry, to: hill }))
  expect json.try_decode<Plan>(json.encode(saved)) is none
}
