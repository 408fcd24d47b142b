// How counts and stops are put into words.
import ./rules/chain { StopId }
import ./rules/load { BundleSize, Load }
import ./rules/plan { Plan }

pub fn name_of(plan: Plan, id: StopId) -> Text { plan.stops[id].name }

pub fn copies(count: Int) -> Text { count.with_noun("copy", "copies") }

pub fn slips(count: Int) -> Text {
  if count == 0 { "no slips" } else { count.with_noun("slip", "slips") }
}

// A load as it would be said aloud, with no "0 bundles" or "0 loose".
pub fn spoken(load: Load, bundle_size: BundleSize) -> Text {
  if load.copies == 0 { return "no copies" }
  packing = load.packing(bundle_size)
  var parts = List<Text>()
  if packing.bundles > 0 { parts.push(packing.bundles.with_noun("bundle", "bundles")) }
  if packing.loose > 0 { parts.push("{packing.loose} loose") }
  packed = parts.join(" + ")
  if load.slips == 0 { packed } else { "{packed} with {slips(load.slips)}" }
}

expect spoken(Load { copies: 47, slips: 1 }, 20) == "2 bundles + 7 loose with 1 slip"
expect spoken(Load { copies: 20 }, 20) == "1 bundle"
expect spoken(Load { copies: 19, slips: 2 }, 20) == "19 loose with 2 slips"
expect spoken(Load {}, 20) == "no copies"
