// The reasoning behind the claims about counts. None of it runs.
part of counts

// Whether `id` is strictly downstream of `from`. Every stop counts as downstream of nobody.
spec fn is_below(plan: Plan, id: StopId, from: StopId?) -> Bool {
  top = from else return true
  id != top and plan.chain.passes_through(id, top)
}

// A stop that's below `from` is reached through exactly one of its receivers.
proof fn one_way_down(plan: Plan, id: StopId, from: StopId?) {
  require plan.stops.has(id)
  decreases plan.chain.rank_of(id)
  claim receivers(plan, from).count(via => plan.chain.passes_through(id, via))
    == Int(is_below(plan, id, from))

  ways = receivers(plan, from)
  prove ways.count(via => via == id) == Int(plan.supplier(id) == from)
  if plan.supplier(id) is some(above) {
    one_way_down(plan, above, from)
    chain.has_no_loop(plan.chain, id)

    // The way down is through this stop or one above it, and with no loop it can't be both.
    prove ways.count(via => plan.chain.passes_through(id, via))
      == ways.count(via => via == id) + ways.count(via => plan.chain.passes_through(above, via))
  }
}

// Think of a table with a row for each receiver and a column for each subscription. Its rows add up
// to the loads, and each column has at most one mark.
proof fn loads_add_up(plan: Plan, from: StopId?, item: Item, issue: Issue) {
  claim receivers(plan, from).sum(id => count_through(plan, id, item, issue))
    == plan.subscriptions.count(it => gets(it, item, issue) and is_below(plan, it.round, from))

  ways = receivers(plan, from)
  prove every it in plan.subscriptions {
    ways.sum(id => Int(gets(it, item, issue) and plan.chain.passes_through(it.round, id)))
      == Int(gets(it, item, issue) and is_below(plan, it.round, from))
  } by {
    one_way_down(plan, it.round, from)
  }

  sum_by_rows_or_columns(
    ways,
    plan.subscriptions,
    (id, it) => Int(gets(it, item, issue) and plan.chain.passes_through(it.round, id)),
    id => count_through(plan, id, item, issue),
    it => Int(gets(it, item, issue) and is_below(plan, it.round, from)),
  )
}

proof fn loads_are_counts(plan: Plan, ids: [StopId], issue: Issue) {
  claim ids.sum(id => load_of(plan, id, issue).copies)
    == ids.sum(id => count_through(plan, id, :magazine, issue))
  claim ids.sum(id => load_of(plan, id, issue).slips)
    == ids.sum(id => count_through(plan, id, :slip, issue))
}

// The stops that have no supplier are the printer and the heads of the stranded parts.
proof fn heads_add_up(plan: Plan, issue: Issue) {
  claim plan.subscriptions.count(it => it.gets_copy(issue))
    == load_of(plan, printer, issue).copies
      + unsupplied(plan).sum(id => load_of(plan, id, issue).copies)

  heads = receivers(plan, none)
  loads_add_up(plan, none, :magazine, issue)
  prove plan.subscriptions.count(it => it.gets_copy(issue))
    == heads.sum(id => count_through(plan, id, :magazine, issue))
  prove heads.count(id => id == printer) == 1
  prove heads.filter(id => id == printer) == [printer]
  filter_sum(heads, id => id != printer, id => count_through(plan, id, :magazine, issue))
  loads_are_counts(plan, unsupplied(plan), issue)
}
