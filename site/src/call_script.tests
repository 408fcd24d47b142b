import ./rules/chain { Link }
import ./rules/fixtures { Edit, edited_plan, glen, hill, newcomer, porch, shore, small_plan, van }
import ./rules/stop { Stop }

fn script(known: Plan, plan: Plan, id: StopId) -> List<Text> {
  log = CallLog(known)
  expected = log.expected_by(id, 49)
  Comparison { expected, plan, log, issue: 49, bundle_size: 20 }.script(id)
    .map(line => line.sentence())
}

test "each person hears just their own part of a move" {
  var plan = small_plan()
  plan.relink(Link { from: van, to: glen })
  expect script(small_plan(), plan, glen) == ["Collect from Van (Vera), not Porch: 18 loose."]
  expect script(small_plan(), plan, van) == [
    "Hand to Porch: 1 bundle + 5 loose with 3 slips (was 2 bundles + 3 loose with 3 slips).",
    "Hand to Glen: 18 loose.",
  ]

  expect script(small_plan(), plan, porch) == [
    "Collect from Van (Vera): 1 bundle + 5 loose with 3 slips (was 2 bundles + 3 loose with 3 slips).",
    "Nothing for Glen now.",
  ]
}

test "people hear that they're stranded, and that they no longer are" {
  var plan = small_plan()
  plan.remove_stop(van)
  stranded = "You're stranded: no copies are coming for now."
  expect script(small_plan(), plan, porch) == [stranded, "Don't wait for Van (Vera)."]
  expect script(small_plan(), plan, hill) == [stranded]
  expect script(plan, small_plan(), hill) == ["You're on the delivery route now."]
  expect script(small_plan(), plan, van)
    == ["You're off the map, with nothing to collect or hand on."]
}

test "a carrier who's left with no links hears that they aren't needed" {
  plan = edited_plan([:relink(van, hill), :relink(van, glen), :cut(porch)])
  expect script(small_plan(), plan, porch) == ["You're not needed for No. 49."]
}

test "a new driver hears everything, and the others hear who to look for" {
  var plan = small_plan()
  plan.edit_stop(van, Stop { kind: :van, name: "Van", person: "Walt" })
  expect script(small_plan(), plan, van).size == 3
  expect script(small_plan(), plan, shore)
    == ["Collect from Van (Walt), not Van (Vera): 1 bundle with 1 slip."]
}

test "a stop that's gone isn't confused with one that has taken its name" {
  known = edited_plan([:add(newcomer), :link(van, newcomer), :relink(newcomer, shore)])
  var plan = copy known
  plan.remove_stop(newcomer)
  namesake = newcomer + 1
  plan.add_stop(namesake, known.stops[newcomer])
  plan.link(Link { from: van, to: namesake })
  plan.link(Link { from: namesake, to: shore })
  expect script(known, plan, shore)
    == ["Collect from Helper 8, not the old Helper 8: 1 bundle with 1 slip."]
  expect script(known, plan, van)
    == ["Hand to Helper 8: 1 bundle with 1 slip.", "Nothing for the old Helper 8 now."]
}

test "there's something to say to just those who are listed" (early: List<Edit>, late: List<Edit>) {
  (known, plan) = (edited_plan(early), edited_plan(early + late))
  calls = CallLog(known).calls_to_make(plan, 49)
  for id in 0..12 { expect script(known, plan, id).is_empty() != calls.has(id) }
}

test "no two stops are spoken of alike, whichever names are used again" (
  edits: List<Edit>,
  shift: u8,
  is_shouted: Bool,
) {
  known = small_plan()
  var plan = edited_plan(edits)
  names = known.stops.values().map(stop => copy stop.name) + ["A", "B", "C", "D"]
  for i, id in plan.stops.keys() {
    name = names[(i + shift) % names.size]
    plan.edit_stop(id, Stop {
      ..plan.stops[id],
      name: if is_shouted { name.upper_ascii() } else { name },
    })
  }

  old_names = Map.of(known.stops.keys(), id => (id, name_of(known, id)))
  log = CallLog(known)
  expected = Briefing { ..log.expected_by(van, 49), names: old_names }
  comparison = Comparison { expected, plan, log, issue: 49, bundle_size: 20 }
  ids = Set.of(known.stops.keys() + plan.stops.keys()).keys()
  expect Set.of(ids.map(id => comparison.who(Party { id, identity: "" }).lower_ascii())).size
    == ids.size
}
