import ./counts { is_stranded }
import ./fixtures { Edit, edited_plan, ferry, hill, islet, newcomer, porch, shore, small_plan, van }

test "a cover who has a supplier of their own keeps it" {
  plan = covered(small_plan(), porch, ferry)
  expect plan.supplier(hill) == ferry and plan.supplier(ferry) == printer
  expect not plan.stops.has(porch)
}

test "a cover who is new, or was downstream, steps into the leaving carrier's place" {
  expect covered(edited_plan([:add(newcomer)]), porch, newcomer).supplier(newcomer) == van
  plan = covered(small_plan(), van, porch)
  expect plan.supplier(porch) == printer and plan.supplier(shore) == porch
}

test "any cover that's offered works, and strands nobody" (edits: List<Edit>) {
  plan = edited_plan(edits)
  for leaving in [van, porch] {
    for cover in plan.stops.keys().filter(id => can_cover(plan, leaving, id)) {
      changed = covered(plan, leaving, cover)
      expect receivers(plan, leaving).all(to => to == cover or changed.supplier(to) == cover)
      expect changed.stops.all((id, _) => is_stranded(plan, id) or not is_stranded(changed, id))
    }
  }
}

test "a cover whose own supplier is stranded collects where the leaving carrier did" {
  plan = covered(edited_plan([:cut(van)]), ferry, porch)
  expect not is_stranded(plan, islet) and plan.supplier(porch) == printer
}

test "a stranded cover keeps their supplier if the leaving carrier had no copies either" {
  plan = covered(edited_plan([:cut(van), :cut(ferry)]), ferry, porch)
  expect plan.supplier(porch) == van and plan.supplier(islet) == porch
}
