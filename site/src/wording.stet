// How counts and refusals are put into words.
import ./rules/away { Span }
import ./rules/chain { BadLink, StopId }
import ./rules/issue_map { Fault }
import ./rules/load { BundleSize, Load }
import ./rules/one_off { OneOff }
import ./rules/plan { Plan, Refusal }
import ./rules/repeat { WouldBreak }

pub fn name_of(plan: Plan, id: StopId) -> Text { plan.stops[id].name }

pub fn copies(count: Int) -> Text { count.with_noun("copy", "copies") }

pub fn slips(count: Int) -> Text {
  if count == 0 { "no slips" } else { count.with_noun("slip", "slips") }
}

pub fn issues(span: Span) -> Text {
  if span.first == span.last { "No. {span.first}" } else { "Nos. {span.first} to {span.last}" }
}

// A load as it would be said aloud, with no "0 bundles" or "0 loose".
pub fn spoken(load: Load, bundle_size: BundleSize) -> Text {
  if load.copies == 0 { return "no copies" }
  packing = load.packing(bundle_size)
  var parts = List<Text>()
  if packing.bundles > 0 { parts.push(packing.bundles.with_noun("bundle", "bundles")) }
  if packing.loose > 0 { parts.push("{packing.loose} loose") }
  packed = parts.join(" + ")
  if load.slips == 0 { packed } else { "{packed} with {slips(load.slips)}" }
}

expect spoken(Load { copies: 47, slips: 1 }, 20) == "2 bundles + 7 loose with 1 slip"
expect spoken(Load { copies: 20 }, 20) == "1 bundle"
expect spoken(Load { copies: 19, slips: 2 }, 20) == "19 loose with 2 slips"
expect spoken(Load {}, 20) == "no copies"

pub fn describe_one_off(plan: Plan, one_off: OneOff) -> Text { "{one_off_clause(plan, one_off)}." }

fn one_off_clause(plan: Plan, one_off: OneOff) -> Text {
  name = name_of(plan, one_off.stop)
  match (one_off.change, helper_name(plan, one_off)) {
    (:absence, some(cover)) => "{name} is away, and {cover} covers"
    (:absence, none) => "{name} is away, and nobody covers"
    (:link, some(supplier)) => "{name} collects from {supplier}"
    (:link, none) => "Nobody hands to {name}"
  }
}

fn helper_name(plan: Plan, one_off: OneOff) -> Text? {
  plan.stops.get(try one_off.helper)?.name else "a former carrier"
}

pub fn explain_broken(plan: Plan, one_off: OneOff, fault: Fault) -> Text {
  "Broken: {fault_clause(plan, one_off, fault)}, so it counts as Nobody."
}

pub fn explain_refused_repeat(plan: Plan, refusal: WouldBreak) -> Text {
  WouldBreak { repeat, fault } = refusal
  (what, why) = (one_off_clause(plan, repeat), fault_clause(plan, repeat, fault))
  "Nothing is repeated. “{what}” would be broken in No. {repeat.issue}: {why}."
}

fn fault_clause(plan: Plan, one_off: OneOff, fault: Fault) -> Text {
  helper = helper_name(plan, one_off) else panic("Nobody can't be broken")
  match fault {
    :gone => "they're off the map"
    :away => "{helper} is away"
    :same_stop => "that's the same stop"
    :wrong_kind => "{helper} is the wrong kind of stop"
    :forms_loop => "that would be a loop"
  }
}

pub fn explain_bad_link(plan: Plan, bad: BadLink) -> Text {
  match bad {
    :forms_loop(link) if link.from == link.to =>
      "That would be a loop: {name_of(plan, link.to)} can't hand to itself."
    :forms_loop(link) => {
      (from, to) = (name_of(plan, link.from), name_of(plan, link.to))
      "That would be a loop: {from} gets its copies through {to}."
    }
    :second_supplier(link) => {
      first = name_of(plan, plan.chain.suppliers[link.to])
      "{name_of(plan, link.to)} can't have two suppliers, and {first} already hands to it."
    }
  }
}

pub fn explain_refusal(plan: Plan, refusal: Refusal) -> Text {
  match refusal {
    :printer_receives => "Copies start at the printer, so nobody hands to it."
    :printer_removed => "Copies start at the printer, so it has to stay."
    :round_supplies(id) => "{name_of(plan, id)} is a round, and hands only to its readers."
    :covers_itself(id) => "{name_of(plan, id)} is the one that's dropping out."
    :has_subscribers(id) => "{name_of(plan, id)} has subscribers. Move them to another round first."
    :away(id, issue) => "{name_of(plan, id)} is away for No. {issue}."
    :unknown_stop | :wrong_kind | :id_in_use | :out_of_date =>
      "The map has changed since you began. Try again."
  }
}
