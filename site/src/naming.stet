// Stops are spoken of by name on the phone, so the form gives no two the same one.
import text_search
import ./rules/chain { StopId }
import ./rules/plan { Plan }
import ./rules/stop { Kind }

pub fn is_taken(plan: Plan, name: Str, apart_from: StopId? = none) -> Bool {
  plan.stops.any(
    (id, stop) => id != apart_from and text_search.fold(stop.name) == text_search.fold(name)
  )
}

// A name for a stop that's added in a hurry.
pub fn spare_name(plan: Plan, kind: Kind) -> Text {
  var number = 1
  while is_taken(plan, "{kind.label} {number}") { number += 1 }
  "{kind.label} {number}"
}
