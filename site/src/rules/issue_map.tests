import json
import ./counts { totals }
import ./fixtures {
  Edit, Place, edited_plan, ferry, glen, hill, newcomer, next_one_off, porch, shore, small_plan,
  van,
}
import ./one_off { Change }
import ./plan { Refusal, printer }

test "one-offs are applied oldest first, and only in their own issue" {
  var plan = small_plan()
  plan.add_one_off(next_one_off(plan, 49, :absence, van, ferry))
  plan.add_one_off(next_one_off(plan, 49, :link, shore, porch))
  plan.add_one_off(next_one_off(plan, 49, :absence, porch, printer))
  map = map_of(plan, 49)
  expect [van, porch, hill, glen, shore].map(id => map.supplier(id))
    == [none, none, printer, printer, printer]
  expect map.stops.keys() == plan.stops.keys() and broken_in(plan, 49).is_empty()
  expect map_of(plan, each(48, 50)) == small_plan()
}

test "a broken one-off counts as Nobody, and is listed with its fault" {
  var plan = edited_plan([:add(newcomer)])
  plan.add_one_off(next_one_off(plan, 49, :absence, newcomer, none))
  (gone, away) = (99, newcomer)
  (change, helper, fault) = each(
    (Change.absence, gone, Fault.gone),
    (Change.absence, van, Fault.same_stop),
    (Change.absence, away, Fault.away),
    (Change.absence, hill, Fault.wrong_kind),
    (Change.link, gone, Fault.gone),
    (Change.link, van, Fault.same_stop),
    (Change.link, away, Fault.away),
    (Change.link, hill, Fault.wrong_kind),
    (Change.link, porch, Fault.forms_loop),
  )
  broken = next_one_off(plan, 49, change, van, helper)
  plan.add_one_off(broken)
  expect broken_in(plan, 49).map((it, why) => (it, why)) == [(broken, fault)]
  expect totals(map_of(plan, 49), 49).stranded == 63
  expect map_of(plan, 49).supplier(porch) == if change == :link { some(van) } else { none }
}

test "only a carrier can be away, and nothing more happens to them in that issue" {
  var plan = small_plan()
  expect plan.add_one_off(
    next_one_off(plan, 49, :absence, each(printer, hill, 99), none)
  ) fails Refusal.wrong_kind
  plan.add_one_off(next_one_off(plan, 49, :absence, van, none))
  expect plan.add_one_off(
    next_one_off(plan, 49, each(Change.absence, :link), van, ferry)
  ) fails Refusal.away(_, 49)
}

// A plain model of an issue's links, from README.md's rules for one-offs and covers.
type Model {
  suppliers: Map<StopId, StopId>,
  away: List<StopId> = [],
  broken: List<(OneOff, Fault)> = [],
}

fn Model.path(self, id: StopId) -> List<StopId> {
  var path: List<StopId> = [id]
  while @suppliers.get(path[path.size - 1]) is some(from) { path.push(from) }
  path
}

fn Model.set(edit self, id: StopId, supplier: StopId?) {
  if supplier is some(from) { @suppliers[id] = from } else { _ = @suppliers.swap_remove(id) }
}

fn Model.fault(self, it: OneOff, stops: [StopId]) -> Fault? {
  id = try it.helper
  if not stops.has(id) { return :gone }
  if id == it.stop { return :same_stop }
  if @away.has(id) { return :away }
  if it.change == :link and @path(id).has(it.stop) { :forms_loop } else { none }
}

fn Model.follow(edit self, it: OneOff, stops: [StopId]) {
  fault = @fault(it, stops)
  if fault is some(why) { @broken.push((it, why)) }
  helper = if fault is none { it.helper } else { none }
  if it.change == :link { return @set(it.stop, helper) }

  if helper is some(cover) and cover != printer and not @path(it.stop).has(cover) {
    gains_copies = @path(it.stop).has(printer) and not @path(cover).has(printer)
    if not @suppliers.has(cover) or @path(cover).has(it.stop) or gains_copies {
      @set(cover, @suppliers.get(it.stop))
    }
  }

  for id in stops.filter(id => @suppliers.get(id) == it.stop) { @set(id, helper) }
  @set(it.stop, none)
  @away.push(it.stop)
}

type TwoIssues = Int where 49 <= it <= 50

test "an issue's map is as the model has it, and reads back the same" (
  edits: List<Edit>,
  wishes: [(TwoIssues, Change, Place, Place?); 10],
) {
  var plan = edited_plan([:add(newcomer), :add(newcomer + 1)] + edits)
  for (issue, change, stop, helper) in wishes {
    if helper is some(id) and plan.role(id) == :round { continue }
    plan.add_one_off(next_one_off(plan, issue, change, stop, helper)) catch _ { continue }
  }

  for issue in 48..=50 {
    var model = Model { suppliers: plan.chain.suppliers }
    for it in plan.one_offs {
      if it.issue == issue { model.follow(it, plan.stops.keys()) }
    }

    map = map_of(plan, issue)
    expect map.chain.suppliers == model.suppliers
    expect broken_in(plan, issue).map((it, why) => (it, why)) == model.broken
    expect plan.stops.all((id, _) => plan.is_away(id, issue) == model.away.has(id))
  }

  expect json.try_decode<Plan>(json.encode(plan)) == plan
}
