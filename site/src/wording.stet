// How counts, one-offs, refusals and finished changes are put into words.
import ./rules/away { Span }
import ./rules/chain { BadLink, StopId }
import ./rules/issue { Issue }
import ./rules/issue_map { Fault, map_of }
import ./rules/load { BundleSize, Load }
import ./rules/moves { Move, Scope, UsualLoop }
import ./rules/one_off { OneOff }
import ./rules/plan { Plan, Refusal }
import ./rules/repeat { WouldBreak }
import ./rules/stop { Stop }
import ./rules/subscription { Subscription }

pub fn name_of(plan: Plan, id: StopId) -> Text { plan.stops[id].name }

pub fn copies(count: Int) -> Text { count.with_noun("copy", "copies") }

pub fn slips(count: Int) -> Text {
  if count == 0 { "no slips" } else { count.with_noun("slip", "slips") }
}

pub fn issues(span: Span) -> Text {
  if span.first == span.last { "No. {span.first}" } else { "Nos. {span.first} to {span.last}" }
}

// A load as it would be said aloud, with no "0 bundles" or "0 loose".
pub fn spoken(load: Load, bundle_size: BundleSize) -> Text {
  if load.copies == 0 { return "no copies" }
  packing = load.packing(bundle_size)
  var parts = List<Text>()
  if packing.bundles > 0 { parts.push(packing.bundles.with_noun("bundle", "bundles")) }
  if packing.loose > 0 { parts.push("{packing.loose} loose") }
  packed = parts.join(" + ")
  if load.slips == 0 { packed } else { "{packed} with {slips(load.slips)}" }
}

expect spoken(Load { copies: 47, slips: 1 }, 20) == "2 bundles + 7 loose with 1 slip"
expect spoken(Load { copies: 20 }, 20) == "1 bundle"
expect spoken(Load { copies: 19, slips: 2 }, 20) == "19 loose with 2 slips"
expect spoken(Load {}, 20) == "no copies"

pub fn describe_one_off(plan: Plan, one_off: OneOff) -> Text { "{one_off_clause(plan, one_off)}." }

fn one_off_clause(plan: Plan, one_off: OneOff) -> Text {
  name = name_of(plan, one_off.stop)
  match (one_off.change, helper_name(plan, one_off)) {
    (:absence, some(cover)) => "{name} is away, and {cover} covers"
    (:absence, none) => "{name} is away, and nobody covers"
    (:link, some(supplier)) => "{name} collects from {supplier}"
    (:link, none) => "Nobody hands to {name}"
  }
}

fn helper_name(plan: Plan, one_off: OneOff) -> Text? {
  plan.stops.get(try one_off.helper)?.name else "a former carrier"
}

pub fn explain_broken(plan: Plan, one_off: OneOff, fault: Fault) -> Text {
  "Broken: {fault_clause(plan, one_off, fault)}, so it counts as Nobody."
}

pub fn explain_refused_repeat(plan: Plan, refusal: WouldBreak) -> Text {
  WouldBreak { repeat, fault } = refusal
  (what, why) = (one_off_clause(plan, repeat), fault_clause(plan, repeat, fault))
  "Nothing is repeated. “{what}” would be broken in No. {repeat.issue}: {why}."
}

fn fault_clause(plan: Plan, one_off: OneOff, fault: Fault) -> Text {
  helper = helper_name(plan, one_off) else panic("Nobody can't be broken")
  match fault {
    :gone => "they're off the map"
    :away => "{helper} is away"
    :same_stop => "that's the same stop"
    :wrong_kind => "{helper} is the wrong kind of stop"
    :forms_loop => "that would be a loop"
  }
}

pub fn explain_bad_link(plan: Plan, bad: BadLink) -> Text {
  match bad {
    :forms_loop(link) if link.from == link.to =>
      "That would be a loop: {name_of(plan, link.to)} can't hand to itself."
    :forms_loop(link) => {
      (from, to) = (name_of(plan, link.from), name_of(plan, link.to))
      "That would be a loop: {from} gets its copies through {to}."
    }
    :second_supplier(link) => {
      first = name_of(plan, plan.chain.suppliers[link.to])
      "{name_of(plan, link.to)} can't have two suppliers, and {first} already hands to it."
    }
  }
}

pub fn explain_usual_loop(plan: Plan, refusal: UsualLoop) -> Text {
  why = explain_bad_link(plan, :forms_loop(refusal.link))
  "{why} That's on the usual map, so the link stays for No. {refusal.issue} only."
}

pub fn explain_refusal(plan: Plan, refusal: Refusal) -> Text {
  match refusal {
    :printer_receives => "Copies start at the printer, so nobody hands to it."
    :printer_removed => "Copies start at the printer, so it has to stay."
    :round_supplies(id) => "{name_of(plan, id)} is a round, and hands only to its readers."
    :covers_itself(id) => "{name_of(plan, id)} is the one that's dropping out."
    :has_subscribers(id) => "{name_of(plan, id)} has subscribers. Move them to another round first."
    :away(id, issue) => "{name_of(plan, id)} is away for No. {issue}."
    :unknown_stop | :wrong_kind | :id_in_use | :out_of_date =>
      "The map has changed since you began. Try again."
  }
}

pub fn announce_saved_stop(stop: Stop) -> Text { "{stop.name} is saved." }

pub fn announce_removal(name: Str) -> Text { "{name} is off the map for good." }

pub fn announce_cover(
  before: Plan,
  after: Plan,
  issue: Issue,
  leaving: StopId,
  cover: StopId,
) -> Text {
  name = name_of(after, cover)
  said = "{name_of(before, leaving)} is off the map for good, and {name} is covering."
  (was, now) = (map_of(before, issue), map_of(after, issue))
  note = pickup_note(was, now, issue, cover)
  from = new_supplier(before, after, cover) else return said + note
  pickup = "collects from {name_of(after, from)} now."

  // A one-off may give the cover another supplier in this issue, or none.
  if now.supplier(cover) == from {
    "{said} {name} {pickup}"
  } else {
    "{said} {name} usually {pickup}{note}"
  }
}

pub fn announce_absence(
  before: Plan,
  after: Plan,
  span: Span,
  carrier: StopId,
  cover: StopId?,
) -> Text {
  (opening, issue) = ("{name_of(after, carrier)} is away for {issues(span)}", span.first)
  id = cover else return "{opening}, with no cover."
  note = pickup_note(map_of(before, issue), map_of(after, issue), issue, id)
  "{opening}, and {name_of(after, id)} is covering.{note}"
}

// A further sentence that names a cover's supplier on an issue's map, if that's a new one.
fn pickup_note(was: Plan, now: Plan, issue: Issue, cover: StopId) -> Text {
  from = new_supplier(was, now, cover) else return ""
  " {name_of(now, cover)} collects from {name_of(now, from)} in No. {issue}."
}

fn new_supplier(before: Plan, after: Plan, id: StopId) -> StopId? {
  if after.supplier(id) == before.supplier(id) { none } else { after.supplier(id) }
}

// `map` is the issue's, once the move has been made.
pub fn announce_move(map: Plan, move: Move, scope: Scope) -> Text {
  when: Text = if scope == :every_issue { "every issue" } else { "No. {move.issue} only" }
  said = "{move_clause(map, move, "now")}, for {when}."
  if map.supplier(move.to) == move.from {
    said
  } else {
    "{said} A one-off overrides that in No. {move.issue}."
  }
}

pub fn announce_no_move(map: Plan, move: Move) -> Text { "{move_clause(map, move, "still")}." }

fn move_clause(map: Plan, move: Move, adverb: Str) -> Text {
  name = name_of(map, move.to)
  from = move.from else return "Nobody hands to {name} now"
  "{name_of(map, from)} {adverb} hands to {name}"
}

pub fn announce_cancellation(plan: Plan, one_off: OneOff) -> Text {
  what: Str = if one_off.change == :absence { "absence" } else { "one-off link" }
  "{name_of(plan, one_off.stop)}'s {what} is cancelled for No. {one_off.issue}."
}

pub fn announce_repeat(issue: Issue, count: Int, left_out: Int) -> Text {
  said = "Repeated {count.with_noun("one-off", "one-offs")} from No. {issue - 1} in No. {issue}."
  if left_out == 0 {
    said
  } else {
    "{said} Left out {left_out} that No. {issue} has already dealt with."
  }
}

pub fn announce_saved_subscription(subscription: Subscription) -> Text {
  "{subscription.reader}'s subscription is saved."
}

pub fn announce_deleted_subscription(subscription: Subscription) -> Text {
  "{subscription.reader}'s subscription is deleted."
}

pub fn warn_of_stranding(count: Int) -> Text { "That leaves {copies(count)} stranded." }

pub fn warn_of_break(issue: Issue) -> Text { "That breaks a one-off in No. {issue}." }
