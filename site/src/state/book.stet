// The manager's book: her plan, her latest steps and her log of calls, which are kept in the
// browser.
import ../backup { Backup }
import ../island
import ../rules/briefing { Briefing }
import ../rules/chain { StopId }
import ../rules/history { History }
import ../rules/issue { Issue }
import ../rules/issue_map { first_newly_broken, map_of }
import ../rules/plan { Plan, Refusal }
import ../saved_book { Book }
import ./delivery
import ./storing { kept_book }

live saved = kept_book(on.outside_change: notice_change())

pub live plan = @saved.value.plan

// The chosen issue's map, which is what's drawn, counted and phoned through.
pub live map = map_of(@plan, delivery.issue)

pub live log = @saved.log
pub live is_unreadable = @saved.is_unreadable

const saved_steps = 10

var opened_at = Clock.now().ms()

// Only the plan has a history, since a phone call can't be undone.
var history = if was_changed_elsewhere() { History() } else { @saved.value.recent }

// The plan that the history leads up to.
var present = @plan

// Each tab marks the change that its history leads up to, so that a reload can tell whether another
// has made one since. A new tab has no mark, and carries on from the saved steps.
fn was_changed_elsewhere() -> Bool {
  Storage.get(:session, "history mark")?.to_int() is some(mark) and mark < @saved.value.changed_at
}

fn mark_history() {
  _ = Storage.set(:session, "history mark", "{@saved.value.changed_at}")
}

task mark_new_tab {
  if not was_changed_elsewhere() { mark_history() }
}

pub live can_undo = @history.can_undo()
pub live can_redo = @history.can_redo()

pub fn is_away(id: StopId) -> Bool { @plan.is_away(id, delivery.issue) }

// Whether the arrow that leads to a stop isn't on the usual map.
pub fn is_unusual(id: StopId) -> Bool {
  @map.supplier(id) is some(from) and @plan.supplier(id) != from
}

// It goes up whenever the plan may have changed.
pub var revision = 0

data Breakage { issue: Issue?, revision: Int }

var breakage: Breakage? = none

// The first issue in which the latest change broke a one-off, from the one that was chosen then.
pub live broken_issue: Issue? = if @breakage?.revision == @revision {
  @breakage?.issue
} else {
  none
}

// Makes a change as one step of Undo. If any part of it is refused, none of it is made.
pub fn change<E>(make_change: fn(edit Plan) fails E | Refusal) fails E | Refusal {
  if catch_up() { fail Refusal.out_of_date }
  var changed = @plan
  make_change(edit changed)
  if changed == @plan {
    @revision += 1
    return
  }

  @history.record(@plan, changed)
  save(changed, notes_people: true)
}

// Makes another change in place of the latest, within the same step of Undo.
pub fn change_instead<E>(make_change: fn(edit Plan) fails E | Refusal) fails E | Refusal {
  if catch_up() { fail Refusal.out_of_date }
  before = @history.previous(@plan) else fail Refusal.out_of_date
  var changed = copy before
  make_change(edit changed)
  _ = @history.undo(@plan)
  @history.record(before, changed)
  save(changed, notes_people: true)
}

pub fn step_back() -> Bool {
  if catch_up() { return false }
  save(@history.undo(@plan) else return false)
  true
}

pub fn step_forward() -> Bool {
  if catch_up() { return false }
  save(@history.redo(@plan) else return false)
  true
}

pub fn fresh_id() -> StopId {
  @saved.change(it => {
    it.next_id += 1
    it.next_id - 1
  })
}

pub fn record_call(id: StopId) {
  (shown, issue) = (@map, delivery.issue)
  @saved.change(it => it.log.tell(id, shown, issue))
}

pub fn take_back_call(id: StopId, knew: Briefing?) {
  issue = delivery.issue
  @saved.change(it => it.log.record(id, issue, knew))
}

pub fn choose_issue(chosen: Issue) { @saved.choose_issue(chosen) }

pub fn back_up() -> Backup {
  _ = catch_up()
  (issue, bundle_size) = (delivery.issue, delivery.bundle_size)
  Backup { plan: @plan, log: @log, next_id: @saved.value.next_id, issue, bundle_size }
}

pub fn restore(backup: Backup) {
  now = Clock.now()
  @saved.change(it => {
    // Another tab's history may still have stops, so their ids aren't given out again.
    it = Book { ..it, log: backup.log, next_id: max(it.next_id, backup.next_id) }
    it.set_plan(backup.plan, History(), now)
  })

  forget_history()
  if backup.issue is some(issue) { choose_issue(issue) }
  if backup.bundle_size is some(size) { delivery.choose_bundle_size(size) }
}

pub fn start_over() {
  sample = Book(island.orrasay())
  restore(Backup { plan: sample.plan, log: sample.log, next_id: sample.next_id })
}

// A tab that's asleep can miss another's saves. Returns whether this one was showing an old plan.
fn catch_up() -> Bool {
  shown = @plan
  @saved.read_again()
  @plan != shown
}

// Undo and Redo note nobody, since they may pass back through details that she has corrected.
fn save(take changed: Plan, notes_people: Bool = false) {
  (before, recent, now) = (@plan, @history.nearest(saved_steps), Clock.now())
  @saved.change(it => {
    it.set_plan(changed, recent, now)
    if notes_people {
      it.log.note_people(before)
      it.log.note_people(changed)
    }
  })

  mark_history()
  @present = changed
  @revision += 1
  @breakage = Breakage {
    issue: first_newly_broken(before, changed, delivery.issue),
    revision: @revision,
  }
}

// Another tab may only have ticked off a call, which Undo leaves alone.
fn notice_change() {
  if @plan == @present { return }
  forget_history()

  // A change from before the page opened isn't another tab's, but one that a crash had taken.
  if @saved.value.changed_at < @opened_at {
    @history = @saved.value.recent
    mark_history()
  }
}

// Once the plan has been replaced, as by another tab, Undo would erase the new one.
fn forget_history() {
  @history = History()
  @present = @plan
  @revision += 1
}
