// How many copies and slips go through each pair of hands. Nothing here is stored, so no count can
// fall out of date.
import ./chain { StopId }
import ./issue { Issue }
import ./load { Load }
import ./plan { Plan, printer }
import ./subscription { Subscription }

part counts_proofs

type Item = magazine | slip

fn gets(subscription: Subscription, item: Item, issue: Issue) -> Bool {
  if item == :magazine { subscription.gets_copy(issue) } else { subscription.gets_slip(issue) }
}

fn count_through(plan: Plan, id: StopId, item: Item, issue: Issue) -> Size {
  plan.subscriptions.count(it => gets(it, item, issue) and plan.chain.passes_through(it.round, id))
}

// What a stop has to be handed, for all the rounds that depend on it.
pub fn load_of(plan: Plan, id: StopId, issue: Issue) -> Load {
  claim result.copies == plan.subscriptions.count(
    it => it.gets_copy(issue) and plan.chain.passes_through(it.round, id)
  )
  claim result.slips == plan.subscriptions.count(
    it => it.gets_slip(issue) and plan.chain.passes_through(it.round, id)
  )

  Load {
    copies: count_through(plan, id, :magazine, issue),
    slips: count_through(plan, id, :slip, issue),
  }
}

// The stops that have this supplier, in the order that they were added.
pub fn receivers(plan: Plan, from: StopId?) -> List<StopId> {
  claim every id: StopId {
    result.has(id) == (plan.stops.has(id) and plan.supplier(id) == from)
  }

  claim every later in 0..result.size {
    every earlier in 0..later { result[earlier] != result[later] }
  }

  plan.stops.keys().filter(id => plan.supplier(id) == from)
}

// The stops that nobody supplies. Each is at the head of a stranded part of the chain.
pub fn unsupplied(plan: Plan) -> List<StopId> { receivers(plan, none).filter(id => id != printer) }

pub fn is_stranded(plan: Plan, id: StopId) -> Bool {
  // Copies start only at the printer, and reach a stop just when they reach its supplier.
  claim result
    == if plan.supplier(id) is some(from) {
      not plan.chain.passes_through(from, printer)
    } else {
      id != printer
    }

  not plan.chain.passes_through(id, printer)
}

// A carrier who has no links has nothing to collect or hand on, and isn't shown as stranded.
pub fn is_idle(plan: Plan, id: StopId) -> Bool {
  plan.role(id) == :carrier and plan.supplier(id) is none and receivers(plan, id).is_empty()
}

// No copy is hidden by that, since no reader's round hangs from them.
pub proof fn idle_carriers_hold_nothing(plan: Plan, id: StopId, issue: Issue) {
  require is_idle(plan, id)
  claim load_of(plan, id, issue) == Load { copies: 0, slips: 0 }

  all_is_handed_on(plan, id, issue)
}

// The stops along a path are either all stranded, or all supplied.
pub proof fn stranded_together(plan: Plan, id: StopId, via: StopId) {
  decreases plan.chain.rank_of(id)
  claim if plan.chain.passes_through(id, via) { is_stranded(plan, id) == is_stranded(plan, via) }

  if plan.supplier(id) is some(from) { stranded_together(plan, from, via) }
}

pub data Totals { paid: Int, on_their_way: Int, stranded: Int, slips: Int }

// The three counts of copies are worked out separately, and the last two are from the loads that
// the diagram shows.
pub fn totals(plan: Plan, issue: Issue) -> Totals {
  claim result.paid == plan.subscriptions.count(it => it.gets_copy(issue))
  claim result.paid == result.on_their_way + result.stranded
  claim result.stranded == plan.subscriptions.count(
    it => it.gets_copy(issue) and not plan.chain.passes_through(it.round, printer)
  )

  // There's a slip for each last issue, and each is in just one of the loads that start out.
  claim result.slips == plan.subscriptions.count(it => it.gets_slip(issue))
  claim result.slips == receivers(plan, none).sum(id => load_of(plan, id, issue).slips)

  proof heads_add_up(plan, issue)
  proof loads_add_up(plan, none, :slip, issue)
  proof loads_are_counts(plan, receivers(plan, none), issue)
  Totals {
    paid: plan.subscriptions.count(it => it.gets_copy(issue)),
    on_their_way: load_of(plan, printer, issue).copies,
    stranded: unsupplied(plan).sum(id => load_of(plan, id, issue).copies),
    slips: plan.subscriptions.count(it => it.gets_slip(issue)),
  }
}

// Each reader's copy starts from just one place: the printer, or a stop that nobody supplies.
pub proof fn each_copy_is_counted_once(plan: Plan, subscription: Subscription) {
  require plan.subscriptions.has(subscription)
  claim receivers(plan, none).count(head => plan.chain.passes_through(subscription.round, head))
    == 1

  one_way_down(plan, subscription.round, none)
}

// No carrier runs short, or is left holding anything.
pub proof fn all_is_handed_on(plan: Plan, id: StopId, issue: Issue) {
  require plan.role(id) != :round
  claim load_of(plan, id, issue).copies
    == receivers(plan, id).sum(to => load_of(plan, to, issue).copies)
  claim load_of(plan, id, issue).slips
    == receivers(plan, id).sum(to => load_of(plan, to, issue).slips)

  loads_add_up(plan, id, :magazine, issue)
  loads_add_up(plan, id, :slip, issue)
  loads_are_counts(plan, receivers(plan, id), issue)
}
