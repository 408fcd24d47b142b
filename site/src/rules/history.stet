// The plans that Undo and Redo lead to. A step has all the stops, links and one-offs, but only
// the subscriptions that differ, so that steps are small enough to save.
import json { Json }
import ./plan { Plan }
import ./subscription { Subscription }

// It keeps `head` subscriptions at the start of a list and `tail` at its end.
data Splice is Json { head: Size, middle: List<Subscription>, tail: Size }

fn Splice.applied_to(self, list: [Subscription]) -> List<Subscription>? {
  if @head > list.size - @tail { return none }
  list[..@head] + @middle + list[list.size - @tail..]
}

fn splice_between(from: [Subscription], to: [Subscription]) -> Splice {
  claim result.applied_to(from) is some(list) and list == to

  shorter = min(from.size, to.size)
  var head = 0, tail = 0
  while head < shorter and from[head] == to[head] { head += 1 }
  while head + tail < shorter and from[from.size - 1 - tail] == to[to.size - 1 - tail] { tail += 1 }
  Splice { head, middle: to[head..to.size - tail], tail }
}

data Step is Json { map: Plan, splice: Splice }

// It's none if the step doesn't fit the plan, which takes damage to what was saved.
fn Step.taken_from(self, plan: Plan) -> Plan? {
  @map.with_subscriptions(try @splice.applied_to(plan.subscriptions))
}

fn step_between(from: Plan, to: Plan) -> Step {
  claim result.taken_from(from) is some(plan) and is_restored(plan, to)

  Step {
    map: to.with_subscriptions([]) else panic("no subscriber is off a round"),
    splice: splice_between(from.subscriptions, to.subscriptions),
  }
}

spec fn is_restored(plan: Plan, original: Plan) -> Bool {
  identical(plan.stops, original.stops)
    and identical(plan.chain, original.chain)
    and plan.subscriptions == original.subscriptions
    and plan.one_offs == original.one_offs
}

// In each list, the nearest step is last.
pub type History { back: List<Step>, forward: List<Step> }

pub History is Json

const most_steps = 200

pub fn History.new() -> History { History { back: [], forward: [] } }

pub fn History.can_undo(self) -> Bool { not @back.is_empty() }

pub fn History.can_redo(self) -> Bool { not @forward.is_empty() }

fn follow(steps: [Step], present: Plan) -> Plan? { (try steps.last()).taken_from(present) }

// Where Undo would lead.
pub fn History.previous(self, present: Plan) -> Plan? { follow(@back, present) }

pub fn History.record(edit self, before: Plan, after: Plan) {
  claim follow(@back, after) is some(plan) and is_restored(plan, before)
  claim not @can_redo()

  @back.push(step_between(after, before))
  if @back.size > most_steps { _ = @back.remove(0) }
  @forward.clear()
}

pub fn History.undo(edit self, present: Plan) -> Plan? {
  claim identical(result, follow(old @back, present))
  claim if result is some(earlier) {
    follow(@forward, earlier) is some(plan) and is_restored(plan, present)
  }

  earlier = try follow(@back, present)
  _ = @back.pop()
  @forward.push(step_between(earlier, present))
  earlier
}

pub fn History.redo(edit self, present: Plan) -> Plan? {
  claim identical(result, follow(old @forward, present))
  claim if result is some(later) {
    follow(@back, later) is some(plan) and is_restored(plan, present)
  }

  later = try follow(@forward, present)
  _ = @forward.pop()
  @back.push(step_between(later, present))
  later
}

pub fn History.nearest(self, count: Size) -> History {
  History {
    back: @back[max(@back.size - count, 0)..],
    forward: @forward[max(@forward.size - count, 0)..],
  }
}
