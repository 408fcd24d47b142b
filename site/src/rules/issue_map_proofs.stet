// The reasoning about issues' maps that the claims in moves.stet and repeat.stet rest on. None of
// it runs.
part of issue_map

// Issues with the same one-offs have the same links, even if some are broken.
pub proof fn alike_issues_match(plan: Plan, issue: Issue, other_plan: Plan, other: Issue) {
  require has_same_usual_map(plan, other_plan)
    and are_alike(plan.one_offs_in(issue), other_plan.one_offs_in(other))
  claim if map_of(plan, issue) returns one and map_of(other_plan, other) returns another {
    identical(one.chain, another.chain)
  }

  prove identical(plan.bare(), other_plan.bare())

  apply_alike(plan.bare(), plan.one_offs_in(issue), other_plan.one_offs_in(other))
}

proof fn apply_alike(usual: Plan, a: [OneOff], b: [OneOff]) {
  require usual.subscriptions.is_empty() and are_alike(a, b)
  require every it in a { it.stop != printer }
  require every it in b { it.stop != printer }
  claim if applied(usual, a) returns one and applied(usual, b) returns another {
    identical(one.map, another.map)
  }

  if a.size > 0 { apply_alike(usual, a[..a.size - 1], b[..b.size - 1]) }
}

// A new one-off link that suits the issue's map changes just that link there.
pub proof fn newest_link_holds(before: Plan, after: Plan, newest: OneOff) {
  spec issue = newest.issue

  require has_same_usual_map(before, after) and newest.change == :link
  require after.one_offs_in(issue) == before.one_offs_in(issue) + [newest]
  require not before.is_away(newest.stop, issue)
  require if newest.helper is some(from) {
    not before.is_away(from, issue)
      and map_of(before, issue).can_relink(Link { from, to: newest.stop })
  }

  claim if map_of(before, issue) returns was and map_of(after, issue) returns now {
    every id: StopId {
      now.supplier(id) == if id == newest.stop { newest.helper } else { was.supplier(id) }
    }
  }

  prove identical(before.bare(), after.bare())
  prove after.one_offs_in(issue)[..before.one_offs_in(issue).size] == before.one_offs_in(issue)
  prove if outcome_of(before, issue) returns was {
    fault_of(was.map, newest, before.one_offs_in(issue)) is none
  }

  prove if outcome_of(before, issue) returns was and outcome_of(after, issue) returns now {
    every id: StopId {
      now.map.supplier(id) == if id == newest.stop { newest.helper } else { was.map.supplier(id) }
    }
  }
}

// Newer one-offs break no older one.
pub proof fn older_ones_keep_working(before: Plan, after: Plan, issue: Issue) {
  spec (older, all) = (before.one_offs_in(issue), after.one_offs_in(issue))

  require has_same_usual_map(before, after)
  require all.size >= older.size and all[..older.size] == older

  claim if broken_in(before, issue) returns was and broken_in(after, issue) returns now {
    every it, _ in now { was.has(it) or all[older.size..].has(it) }
  }

  apply_older(after.bare(), all, older.size)
}

proof fn apply_older(usual: Plan, all: [OneOff], count: Size) {
  require usual.subscriptions.is_empty() and count <= all.size
  require every it in all { it.stop != printer }
  claim if applied(usual, all[..count]) returns was and applied(usual, all) returns now {
    every it, _ in now.broken { was.broken.has(it) or all[count..].has(it) }
  }

  if all.size > count { apply_older(usual, all[..all.size - 1], count) }
}

// In issues with the same one-offs, none is broken in just the first.
pub proof fn alike_issues_break_alike(plan: Plan, issue: Issue, other_plan: Plan, other: Issue) {
  spec (a, b) = (plan.one_offs_in(issue), other_plan.one_offs_in(other))

  require has_same_usual_map(plan, other_plan) and are_alike(a, b) and are_distinct(a)

  claim if broken_in(plan, issue) returns one and broken_in(other_plan, other) returns another {
    every i in 0..a.size { not one.has(a[i]) or another.has(b[i]) }
  }

  break_alike(plan.bare(), a, b)
}

proof fn break_alike(usual: Plan, a: [OneOff], b: [OneOff]) {
  require usual.subscriptions.is_empty() and are_alike(a, b) and are_distinct(a)
  require every it in a { it.stop != printer }
  require every it in b { it.stop != printer }
  claim if applied(usual, a) returns one and applied(usual, b) returns another {
    every i in 0..a.size { not one.broken.has(a[i]) or another.broken.has(b[i]) }
  }

  if a.size > 0 {
    apply_alike(usual, a[..a.size - 1], b[..b.size - 1])
    break_alike(usual, a[..a.size - 1], b[..b.size - 1])
  }
}
