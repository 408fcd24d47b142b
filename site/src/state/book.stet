// The manager's book as it is now, and the ways in which it can change.
import ../rules/call_log { CallLog }
import ../rules/chain { StopId }
import ../rules/history { History }
import ../rules/issue { Issue }
import ../rules/issue_map { map_of }
import ../rules/plan { Plan, Refusal }
import ../saved_book { Book }
import ./delivery
import ./storing { kept_book }
import ./undo { undo_steps }

live saved = kept_book(on.outside_change: notice_change())
live steps = undo_steps(@saved)

pub live plan = @saved.value.plan

// The chosen issue's map, which is what's drawn, counted and phoned through.
pub live map = map_of(@plan, delivery.issue)

pub live log = @saved.log
pub live next_id = @saved.value.next_id
pub live is_unreadable = @saved.is_unreadable

pub live can_undo = @steps.can_undo
pub live can_redo = @steps.can_redo

pub fn is_away(id: StopId) -> Bool { @plan.is_away(id, delivery.issue) }

// Whether the arrow that leads to a stop isn't on the usual map.
pub fn is_unusual(id: StopId) -> Bool {
  @map.supplier(id) is some(from) and @plan.supplier(id) != from
}

// It goes up whenever the plan may have changed.
pub var revision = 0

// The plan before the latest revision, if that was a change that this tab made.
pub var former_plan: Plan? = none

// The plan that this tab last knew of.
var present = @plan

// Makes a change as one step of Undo. If any part of it is refused, none of it is made.
pub fn change<E>(make_change: fn(edit Plan) fails E | Refusal) fails E | Refusal {
  if catch_up() { fail Refusal.out_of_date }
  var changed = @plan
  make_change(edit changed)
  if changed == @plan { return start_revision() }
  @steps.record(@plan, changed)
  save(changed, notes_people: true)
}

// Makes another change in place of the latest, within the same step of Undo.
pub fn change_instead<E>(make_change: fn(edit Plan) fails E | Refusal) fails E | Refusal {
  if catch_up() { fail Refusal.out_of_date }
  before = @steps.previous() else fail Refusal.out_of_date
  var changed = copy before
  make_change(edit changed)
  _ = @steps.undo()
  @steps.record(before, changed)
  save(changed, notes_people: true)
}

pub fn step_back() -> Bool {
  if catch_up() { return false }
  save(@steps.undo() else return false)
  true
}

pub fn step_forward() -> Bool {
  if catch_up() { return false }
  save(@steps.redo() else return false)
  true
}

pub fn fresh_id() -> StopId {
  @saved.change(it => {
    it.next_id += 1
    it.next_id - 1
  })
}

// A change to the log is no step of Undo.
pub fn change_log(make_change: pure fn(edit CallLog)) {
  @saved.change(it => make_change(edit it.log))
}

pub fn choose_issue(chosen: Issue) { @saved.choose_issue(chosen) }

// It can't be undone.
pub fn replace(other: Book) {
  now = Clock.now()
  @saved.change(it => {
    it.set_plan(other.plan, History(), now)
    it.log = other.log

    // Another tab's history may still have stops, so their ids aren't given out again.
    it.next_id = max(it.next_id, other.next_id)
  })

  @steps.forget()
  start_revision()
}

// A tab that's asleep can miss another's saves. Returns whether this one was showing an old plan.
pub fn catch_up() -> Bool {
  shown = @plan
  @saved.read_again()
  @plan != shown
}

// Undo and Redo note nobody, since they may pass back through details that she has corrected.
fn save(take changed: Plan, notes_people: Bool = false) {
  (before, recent, now) = (@plan, @steps.recent(), Clock.now())
  @saved.change(it => {
    it.set_plan(changed, recent, now)
    if notes_people {
      it.log.note_people(before)
      it.log.note_people(changed)
    }
  })

  @steps.mark()
  start_revision(former_plan: before)
}

// Another tab may only have ticked off a call, which Undo leaves alone.
fn notice_change() {
  if @plan == @present { return }
  @steps.follow_outside_change()
  start_revision()
}

fn start_revision(take former_plan: Plan? = none) {
  @former_plan = former_plan
  @present = @plan
  @revision += 1
}
