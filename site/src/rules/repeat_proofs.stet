// The reasoning behind the claims about repeats. None of it runs.
part of repeat

// What holds once the first `count` of the originals have been repeated.
spec fn is_partly_repeated(
  plan: Plan,
  changed: Plan,
  issue: Issue,
  originals: [OneOff],
  count: Int,
) -> Bool {
  (own, all) = (plan.one_offs_in(issue), changed.one_offs_in(issue))
  has_same_usual_map(changed, plan)
    and (every other: Issue {
      other == issue or changed.one_offs_in(other) == plan.one_offs_in(other)
    })
    and 0 <= count <= originals.size
    and is_followed_by(own, originals[..count], all)
    and (not own.is_empty()
      or (are_distinct(all) and every it in all { it.number < changed.next_number() }))
    and every later in count..originals.size { not changed.is_away(originals[later].stop, issue) }
}

proof fn blocks_no_later_repeat(originals: [OneOff], at: Size) {
  require at < originals.size and absences_are_final(originals)
  require every it in originals { it.issue == originals[at].issue }
  claim every later in at + 1..originals.size {
    not originals[at].is_absence_of(originals[later].stop)
  }
}

// A press breaks nothing in the issue before. An issue that had no one-offs then has the same ones
// as that issue, and so the same links and breaks.
proof fn compare_issues(plan: Plan, after: Plan, issue: Issue) {
  spec (own, all) = (plan.one_offs_in(issue), after.one_offs_in(issue))

  require to_repeat(plan, issue) returns _ and Breaks(after, issue) returns _
  require gains_just_repeats(plan, after, issue)
  require not own.is_empty() or are_distinct(all)

  claim identical(broken_before(after, issue), broken_before(plan, issue))
  claim if own.is_empty() { not breaks_a_repeat(plan, after, issue) }
  claim if own.is_empty() and Issue.of(issue - 1) is some(before) {
    if map_of(after, issue) returns now and map_of(plan, before) returns earlier {
      identical(now.chain, earlier.chain)
    }
  }

  if own.is_empty() and Issue.of(issue - 1) is some(before) {
    issue_map.alike_issues_match(after, issue, plan, before)
    issue_map.alike_issues_break_alike(after, issue, plan, before)
  }
}

// Whatever is broken after a press was broken here already, or repeats one that was.
proof fn breaks_nothing_new(plan: Plan, after: Plan, issue: Issue) {
  spec repeats = after.one_offs_in(issue)[plan.one_offs_in(issue).size..]
  spec originals = to_repeat(plan, issue)

  require gains_just_repeats(plan, after, issue) and not breaks_a_repeat(plan, after, issue)

  claim every it, _ in broken_in(after, issue) {
    broken_in(plan, issue).has(it) or any was, _ in broken_before(plan, issue) { was.is_like(it) }
  }

  issue_map.older_ones_keep_working(plan, after, issue)
  spec (here, before) = (broken_in(after, issue), broken_before(plan, issue))
  prove every at in 0..repeats.size {
    (not here.has(repeats[at]) or before.has(originals[at])) and originals[at].is_like(repeats[at])
  }

  prove every it in repeats {
    not here.has(it) or any was, _ in before { was.is_like(it) }
  }
}

proof fn second_press_finds_nothing(plan: Plan, issue: Issue) {
  claim if repeated(plan, issue) returns after and to_repeat(after, issue) returns rest {
    rest.is_empty()
  }

  if repeated(plan, issue) returns after and to_repeat(after, issue) returns rest {
    spec (was, now) = (Breaks(plan, issue), Breaks(after, issue))
    prove rest
      == one_offs_before(after, issue).filter(it => not is_dealt_with(after, issue, it.stop, now))
    if Issue.of(issue - 1) is some(before) {
      prove after.one_offs_in(before) == plan.one_offs_in(before)
      prove one_offs_before(after, issue) == one_offs_before(plan, issue)
      prove identical(after.bare(), plan.bare())
      prove identical(now.before, was.before)
      issue_map.older_ones_keep_working(plan, after, issue)
      spec (own, all) = (plan.one_offs_in(issue), after.one_offs_in(issue))
      spec originals =
        one_offs_before(plan, issue).filter(it => not is_dealt_with(plan, issue, it.stop, was))
      prove originals == to_repeat(plan, issue)
      prove is_followed_by(own, originals, all)
      prove every it, _ in now.here { was.here.has(it) or all[own.size..].has(it) }
      prove every at, original in originals {
        not now.is_broken_only_here(all[own.size + at], original)
      }

      prove every it in one_offs_before(plan, issue) {
        is_dealt_with(after, issue, it.stop, now)
      } by {
        press_deals_with(plan, after, issue, it.stop, was, now)
      }
    }
  }
}

proof fn press_deals_with(
  plan: Plan,
  after: Plan,
  issue: Issue,
  stop: StopId,
  was: Breaks,
  now: Breaks,
) {
  spec (own, all) = (plan.one_offs_in(issue), after.one_offs_in(issue))
  spec earlier = one_offs_before(plan, issue)
  spec originals = earlier.filter(it => not is_dealt_with(plan, issue, it.stop, was))

  require one_offs_before(after, issue) == earlier and earlier.any(it => it.stop == stop)
  require is_followed_by(own, originals, all) and identical(now.before, was.before)
  require every it, _ in now.here { was.here.has(it) or all[own.size..].has(it) }
  require every at, original in originals {
    not now.is_broken_only_here(all[own.size + at], original)
  }

  claim is_dealt_with(after, issue, stop, now)

  newest_is_repeated(own, originals, all, stop)
  if is_dealt_with(plan, issue, stop, was) {
    prove every it in originals { it.stop != stop }
    prove every it in all[own.size..] { it.stop != stop }
    if plan.is_away(stop, issue) {
      prove own.any(it => it.is_absence_of(stop))
      prove all.any(it => it.is_absence_of(stop))
      prove after.is_away(stop, issue)
    } else if newest_about(own, stop) is some(newest) {
      prove newest_about(all, stop) == newest and newest.stop == stop
      prove not all[own.size..].has(newest)
      prove not now.here.has(newest) or was.here.has(newest)
    }
  } else {
    newest_is_kept(plan, issue, earlier, stop, was)
  }
}

proof fn newest_is_kept(plan: Plan, issue: Issue, earlier: [OneOff], stop: StopId, breaks: Breaks) {
  require not is_dealt_with(plan, issue, stop, breaks)
  claim newest_about(earlier.filter(it => not is_dealt_with(plan, issue, it.stop, breaks)), stop)
    == newest_about(earlier, stop)

  if earlier.size > 0 {
    newest_is_kept(plan, issue, earlier[..earlier.size - 1], stop, breaks)
  }
}

proof fn newest_is_repeated(own: [OneOff], originals: [OneOff], all: [OneOff], stop: StopId) {
  require is_followed_by(own, originals, all)
  claim if originals.find_last_where(it => it.stop == stop) is some(at) {
    newest_about(originals, stop) == originals[at] and newest_about(all, stop) == all[own.size + at]
  } else {
    newest_about(all, stop) == newest_about(own, stop)
  }
}
