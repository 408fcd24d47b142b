// The whole arrangement: the usual map, its subscribers and each issue's one-offs. Every change to
// it goes through this file, and one that's refused changes nothing.
import json { Json }
import ./chain { Chain, Link, StopId }
import ./issue { Issue }
import ./one_off { OneOff }
import ./stop { Role, Stop }
import ./subscription { Subscription }

pub const printer: StopId = 0

pub type Refusal =
  | unknown_stop
  | wrong_kind
  | id_in_use
  | out_of_date
  | printer_receives
  | printer_removed
  | round_supplies(StopId)
  | covers_itself(StopId)
  | has_subscribers(StopId)
  | away(StopId, Issue)

pub type Plan {
  pub readonly stops: Map<StopId, Stop>,
  pub readonly chain: Chain,
  pub readonly subscriptions: List<Subscription>,
  pub readonly one_offs: List<OneOff>,
}
  // There's just one printer.
  claim @stops.has(printer)
  claim every id, stop in @stops { (stop.kind.role == :source) == (id == printer) }
  // Links join stops that exist. None leads into the printer, or out of a round.
  claim every to, from in @chain.suppliers {
    @stops.has(to) and to != printer and @stops.has(from) and role_of(@stops, from) != :round
  }
  // Every subscriber is on a round that exists.
  claim every subscription in @subscriptions { role_of(@stops, subscription.round) == :round }
  // Every one-off is about a stop that exists. Only a carrier is away, and nobody supplies the
  // printer.
  claim every one_off in @one_offs { suits(@stops, one_off) }
  claim absences_are_final(@one_offs)

// Once a carrier is away, that issue has no later one-off about them.
pub spec fn absences_are_final(one_offs: [OneOff]) -> Bool {
  every later in 0..one_offs.size {
    every earlier in 0..later {
      one_offs[earlier].issue != one_offs[later].issue
        or not one_offs[earlier].is_absence_of(one_offs[later].stop)
    }
  }
}

fn role_of(stops: Map<StopId, Stop>, id: StopId) -> Role? { stops.get(id)?.kind.role }

fn suits(stops: Map<StopId, Stop>, one_off: OneOff) -> Bool {
  role = role_of(stops, one_off.stop)
  role == :carrier or (role == :round and one_off.change == :link)
}

pub fn Plan.new(press: Stop) -> Plan {
  var stops = Map<StopId, Stop>()
  stops[printer] = Stop { ..press, kind: :printer }
  Plan { stops, chain: Chain(), subscriptions: [], one_offs: [] }
}

// It's none if there's no such stop.
pub fn Plan.role(self, id: StopId) -> Role? { role_of(@stops, id) }

pub fn Plan.supplier(self, id: StopId) -> StopId? { @chain.supplier(id) }

// Whether a link runs between the right kinds of stop, whatever other links there are.
pub fn Plan.fits(self, link: Link) -> Bool {
  @role(link.from) is some(:source | :carrier) and @role(link.to) is some(:carrier | :round)
}

fn Plan.check_ends(self, link: Link) {
  if not @stops.has(link.from) or not @stops.has(link.to) { fail Refusal.unknown_stop }
  if link.to == printer { fail Refusal.printer_receives }
  if @role(link.from) == :round { fail Refusal.round_supplies(link.from) }
}

pub fn Plan.can_relink(self, link: Link) -> Bool {
  @fits(link) and not @chain.passes_through(link.from, link.to)
}

pub fn Plan.can_link(self, link: Link) -> Bool { @can_relink(link) and @supplier(link.to) is none }

// Gives a supplier to a stop that has none.
pub fn Plan.link(edit self, link: Link) {
  claim succeeds == (old self).can_link(link)
  claim if fails {
    identical(self, old self)
  } else {
    changes_one_link(old self, self, link.to, link.from)
  }

  @check_ends(link)
  @chain.link(link)
}

// Gives a stop a new supplier, in place of any that it had.
pub fn Plan.relink(edit self, link: Link) {
  claim succeeds == (old self).can_relink(link)
  claim if fails {
    identical(self, old self)
  } else {
    changes_one_link(old self, self, link.to, link.from)
  }

  @check_ends(link)
  @chain.relink(link)
}

pub fn Plan.cut(edit self, to: StopId) {
  claim changes_one_link(old self, self, to, none)

  @chain.cut(to)
}

spec fn changes_one_link(before: Plan, after: Plan, to: StopId, from: StopId?) -> Bool {
  identical(after.stops, before.stops)
    and after.subscriptions == before.subscriptions
    and after.one_offs == before.one_offs
    and every id: StopId {
      after.supplier(id) == if id == to { from } else { before.supplier(id) }
    }
}

pub fn Plan.add_stop(edit self, id: StopId, stop: Stop) {
  claim succeeds == (not (old @stops).has(id) and stop.kind != :printer)
  claim if fails { identical(self, old self) } else { changes_one_stop(old self, self, id, stop) }
  claim if succeeds { @stops.keys() == (old @stops).keys() + [id] }
  claim identical(@chain, old @chain) and @subscriptions == old @subscriptions
  claim @one_offs == old @one_offs

  if @stops.has(id) { fail Refusal.id_in_use }
  if stop.kind == :printer { fail Refusal.wrong_kind }
  @stops[id] = stop
}

// A van may become a ferry, but no stop changes its role.
pub fn Plan.edit_stop(edit self, id: StopId, stop: Stop) {
  claim succeeds == ((old self).role(id) == stop.kind.role)
  claim if fails { identical(self, old self) } else { changes_one_stop(old self, self, id, stop) }
  claim @stops.keys() == (old @stops).keys()
  claim identical(@chain, old @chain) and @subscriptions == old @subscriptions
  claim @one_offs == old @one_offs

  role = @role(id) else fail Refusal.unknown_stop
  if role != stop.kind.role { fail Refusal.wrong_kind }
  @stops[id] = stop
}

spec fn changes_one_stop(before: Plan, after: Plan, id: StopId, stop: Stop) -> Bool {
  after.stops.get(id) == stop and every other: StopId {
    other == id or after.stops.get(other) == before.stops.get(other)
  }
}

// Whoever the stop supplied is left with no supplier. Its own one-offs end, and the others stay.
pub fn Plan.remove_stop(edit self, id: StopId) {
  claim if (old self).role(id) == :carrier { succeeds }
  claim fails == (id == printer or any it in old @subscriptions { it.round == id })
  claim if fails { identical(self, old self) } else { not @stops.has(id) }
  claim if succeeds { @one_offs == (old @one_offs).filter(it => it.stop != id) }

  // No subscriber is lost, nor any other stop, nor any link between other stops.
  claim @subscriptions == old @subscriptions
  claim every other: StopId { other == id or @stops.get(other) == (old @stops).get(other) }
  claim every other: StopId {
    was = (old self).supplier(other)
    @supplier(other) == if succeeds and (other == id or was == id) { none } else { was }
  }

  if id == printer { fail Refusal.printer_removed }
  if @subscriptions.any(it => it.round == id) { fail Refusal.has_subscribers(id) }
  @one_offs.retain(it => it.stop != id)
  @chain.detach(id)
  prove every to, from in @chain.suppliers {
    to != id and from != id and (old self).supplier(to) == from
  }

  @stops.retain((other, _) => other != id)
}

pub fn Plan.subscribe(edit self, subscription: Subscription) {
  claim succeeds == ((old self).role(subscription.round) == :round)
  claim identical(@stops, old @stops)
    and identical(@chain, old @chain)
    and @one_offs == old @one_offs
  claim if fails {
    identical(self, old self)
  } else {
    @subscriptions == old @subscriptions + [subscription]
  }

  if @role(subscription.round) != :round { fail Refusal.wrong_kind }
  @subscriptions.push(subscription)
}

pub fn Plan.edit_subscription(edit self, position: Size, subscription: Subscription) {
  require position < @subscriptions.size
  claim succeeds == ((old self).role(subscription.round) == :round)
  claim identical(@stops, old @stops)
    and identical(@chain, old @chain)
    and @one_offs == old @one_offs
  claim if fails {
    identical(self, old self)
  } else {
    @subscriptions == (old @subscriptions).with_item_at(position, subscription)
  }

  if @role(subscription.round) != :round { fail Refusal.wrong_kind }
  @subscriptions[position] = subscription
}

pub fn Plan.unsubscribe(edit self, position: Size) {
  require position < @subscriptions.size
  claim identical(@stops, old @stops)
    and identical(@chain, old @chain)
    and @one_offs == old @one_offs
  claim @subscriptions == (old @subscriptions)[..position] + (old @subscriptions)[position + 1..]

  _ = @subscriptions.remove(position)
}

// They're oldest first.
pub fn Plan.one_offs_in(self, issue: Issue) -> List<OneOff> {
  @one_offs.filter(it => it.issue == issue)
}

pub fn Plan.is_away(self, id: StopId, issue: Issue) -> Bool {
  @one_offs.any(it => it.issue == issue and it.is_absence_of(id))
}

fn Plan.last_number(self) -> Int { @one_offs.last()?.number else 0 }

pub fn Plan.next_number(self) -> Int { @last_number() + 1 }

pub spec fn has_same_usual_map(a: Plan, b: Plan) -> Bool {
  identical(a.stops, b.stops) and identical(a.chain, b.chain) and a.subscriptions == b.subscriptions
}

pub fn Plan.add_one_off(edit self, one_off: OneOff) {
  claim succeeds
    == (suits(old @stops, one_off)
      and one_off.number > (old self).last_number()
      and not (old self).is_away(one_off.stop, one_off.issue))
  claim has_same_usual_map(self, old self)
  claim @one_offs == if fails { old @one_offs } else { old @one_offs + [one_off] }
  claim every issue: Issue {
    was = (old self).one_offs_in(issue)
    @one_offs_in(issue) == if succeeds and issue == one_off.issue { was + [one_off] } else { was }
  }

  if not suits(@stops, one_off) { fail Refusal.wrong_kind }
  if one_off.number <= @last_number() { fail Refusal.id_in_use }
  if @is_away(one_off.stop, one_off.issue) { fail Refusal.away(one_off.stop, one_off.issue) }
  @one_offs.push(one_off)
}

pub fn Plan.cancel_one_off(edit self, one_off: OneOff) {
  claim has_same_usual_map(self, old self)
  claim @one_offs == (old @one_offs).filter(it => it != one_off)
  claim every issue: Issue {
    issue == one_off.issue or @one_offs_in(issue) == (old self).one_offs_in(issue)
  }

  prove every issue: Issue {
    issue == one_off.issue
      or @one_offs.filter(it => it != one_off).filter(it => it.issue == issue)
        == @one_offs.filter(it => it.issue == issue)
  } by {
    is_not_missed(@one_offs, one_off, issue)
  }

  @one_offs.retain(it => it != one_off)
}

proof fn is_not_missed(one_offs: [OneOff], cancelled: OneOff, issue: Issue) {
  claim issue == cancelled.issue
    or one_offs.filter(it => it != cancelled).filter(it => it.issue == issue)
      == one_offs.filter(it => it.issue == issue)

  if one_offs.size > 0 {
    is_not_missed(one_offs[..one_offs.size - 1], cancelled, issue)
  }
}

pub fn Plan.end_one_off_links(edit self, to: StopId, issue: Issue) {
  claim has_same_usual_map(self, old self)

  @one_offs.retain(it => it.issue != issue or it.change != :link or it.stop != to)
}

// Gives `heir` a carrier's place as cover or supplier, in every one-off.
pub fn Plan.replace_helper(edit self, leaving: StopId, heir: StopId) {
  claim has_same_usual_map(self, old self)

  @one_offs = @one_offs.map(it => it.with_heir(leaving, heir))
}

// Just the stops and their usual links.
pub fn Plan.bare(self) -> Plan {
  Plan { stops: @stops, chain: @chain, subscriptions: [], one_offs: [] }
}

// The same stops and subscriptions, with the links of a plan that has some of these stops.
pub fn Plan.with_links_of(self, other: Plan) -> Plan {
  require other.stops.all((id, _) => other.role(id) == @role(id))

  Plan { stops: @stops, chain: other.chain, subscriptions: @subscriptions, one_offs: [] }
}

// The same stops, links and one-offs. It's none unless each of these subscriptions is on one of its
// rounds.
pub fn Plan.with_subscriptions(self, take subscriptions: List<Subscription>) -> Plan? {
  if subscriptions.any(it => @role(it.round) != :round) { return none }
  Plan { stops: @stops, chain: @chain, subscriptions, one_offs: @one_offs }
}

pub data SavedPlan is Json {
  stops: Map<StopId, Stop>,
  links: List<Link>,
  subscriptions: List<Subscription>,
  one_offs: List<OneOff> = [],
}

pub Plan is Json

// A saved plan is rebuilt by the same edits that a person makes, so damaged data can't break a
// rule.
pub Plan is StandIn {
  fn stand_in(self) -> SavedPlan {
    SavedPlan {
      stops: @stops,
      links: @chain.links(),
      subscriptions: @subscriptions,
      one_offs: @one_offs,
    }
  }

  fn from_stand_in(take saved: SavedPlan) -> Plan? {
    rebuild(saved) catch _ { return none }
  }
}

fn rebuild(saved: SavedPlan) -> Plan {
  press = saved.stops.get(printer) else fail Refusal.unknown_stop
  if press.kind != :printer { fail Refusal.wrong_kind }
  var plan = Plan(press)
  for id, stop in saved.stops {
    if id != printer { plan.add_stop(id, stop) }
  }

  for link in saved.links { plan.link(link) }
  for subscription in saved.subscriptions { plan.subscribe(subscription) }
  for one_off in saved.one_offs { plan.add_one_off(one_off) }
  plan
}
