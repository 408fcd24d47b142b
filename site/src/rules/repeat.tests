import json
import ./fixtures {
  Carrier, Edit, Place, edited_plan, ferry, glen, hill, newcomer, next_one_off, porch, small_plan,
  van,
}
import ./issue_map { broken_in, map_of }
import ./one_off { Change }
import ./plan { printer }

type ThreeIssues = Int where 49 <= it <= 51

// Any that are refused are skipped.
fn with_one_offs(take plan: Plan, wishes: [(Issue, Change, StopId, StopId?)]) -> Plan {
  for (issue, change, stop, helper) in wishes {
    plan.add_one_off(next_one_off(plan, issue, change, stop, helper)) catch _ { continue }
  }

  plan
}

fn listed(plan: Plan, issue: Issue) -> List<(Change, StopId, StopId?)> {
  plan.one_offs_in(issue).map(it => (it.change, it.stop, it.helper))
}

test "the repeats come in their order, after the issue's own, and so override them" {
  plan = with_one_offs(small_plan(), [
    (49, :link, hill, ferry), (50, :link, hill, ferry), (50, :link, hill, printer),
    (49, :absence, van, none), (49, :link, glen, none), (48, :absence, ferry, van),
  ])
  expect listed(repeated(plan, 50), 50) == [
    (:link, hill, ferry),
    (:link, hill, printer),
    (:link, hill, ferry),
    (:absence, van, none),
    (:link, glen, none),
  ]
  expect map_of(repeated(plan, 50), 50).supplier(hill) == ferry
}

test "someone who's already away keeps their cover, and the rest are repeated" {
  plan = with_one_offs(small_plan(), [
    (49, :link, van, ferry),
    (49, :absence, van, porch),
    (49, :link, hill, ferry),
    (50, :absence, van, printer),
  ])
  expect listed(repeated(plan, 50), 50) == [(:absence, van, printer), (:link, hill, ferry)]
}

test "a second press doesn't link a stop again to a supplier who has since gone away" {
  plan = with_one_offs(small_plan(), [(49, :link, hill, van), (49, :absence, van, ferry)])
  twice = repeated(repeated(plan, 50), 50)
  expect twice.one_offs.size == 4 and broken_in(twice, 50).is_empty()
  expect map_of(twice, 50).supplier(hill) == ferry
}

test "the first issue has nothing to repeat, and the last can repeat" {
  plan = with_one_offs(small_plan(), [(1, :link, hill, van), (9998, :link, glen, van)])
  expect one_offs_before(plan, 1) == [] and repeated(plan, 1) == plan
  expect listed(repeated(plan, 2), 2) == [(:link, hill, van)]
  expect listed(repeated(plan, 9999), 9999) == [(:link, glen, van)]
}

test "a repeat is as a plain model has it, reads back, and changes nothing a second time" (
  edits: List<Edit>,
  wishes: [(ThreeIssues, Change, Place, Place?); 12],
) {
  plan = with_one_offs(
    edited_plan([:add(newcomer), :add(newcomer + 1)] + edits),
    wishes.map(it => (Issue(it.0), it.1, StopId(it.2), it.3.map(id => StopId(id)))),
  )
  for issue in 49..=52 { expect_to_match_model(plan, issue) }
}

// The model adds the repeats one at a time, and looks at each before it goes on.
fn expect_to_match_model(plan: Plan, issue: Issue) {
  (earlier, own) = (plan.one_offs_in(issue - 1), plan.one_offs_in(issue))
  works = (plan.one_offs.filter(it => not broken_in(plan, it.issue).has(it))).map(it => it.number)
  var expected = copy plan
  for it in earlier {
    (theirs, ours) = (earlier.filter(x => x.stop == it.stop), own.filter(x => x.stop == it.stop))
    if ours.any(x => x.change == :absence) { continue }
    if ours.last() is some(now) and theirs.last() is some(was) {
      has_stopped_working = works.has(was.number) and not works.has(now.number)
      if was.change == :link and was.helper == now.helper and not has_stopped_working { continue }
    }

    repeat = next_one_off(expected, issue, it.change, it.stop, it.helper)
    expected.add_one_off(repeat)
    if works.has(it.number) and broken_in(expected, issue).get(repeat) is some(why) {
      expect repeated(plan, issue) fails WouldBreak { repeat: named, fault }
        and (named, fault) == (repeat, why)
      expect not own.is_empty()
      return
    }
  }

  after = repeated(plan, issue)
  expect after == expected
  if own.is_empty() { expect map_of(after, issue) == map_of(plan, issue - 1) }
  expect repeated(after, issue) == after
  expect json.try_decode<Plan>(json.encode(after)) == after
}

// There are few carriers to choose from, so that their one-offs often get in each other's way.
data Wish { change: Change, stop: Carrier, helper: Carrier?, is_in_both: Bool }

fn Wish.made_in(self, issue: Issue) -> (Issue, Change, StopId, StopId?) {
  (issue, @change, @stop, @helper.map(id => StopId(id)))
}

test "after a press, whatever worked for a stop in the issue before works here too" (
  wishes: [Wish; 4],
  own: List<Wish>,
) {
  plan = with_one_offs(
    small_plan(),
    wishes.map(it => it.made_in(49))
      + (wishes.filter(it => it.is_in_both) + own).map(it => it.made_in(50)),
  )
  expect_to_match_model(plan, 50)
  after = repeated(plan, 50) catch _ { return }
  for stop in van..=ferry {
    earlier = newest_about(plan.one_offs_in(49), stop) else continue
    if plan.is_away(stop, 50) or broken_in(plan, 49).has(earlier) { continue }
    expect newest_about(after.one_offs_in(50), stop) is some(now)
      and now.is_like(earlier)
      and not broken_in(after, 50).has(now)
  }
}
