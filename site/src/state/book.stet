// The manager's book: her plan and her log of calls, which are kept in the browser.
import json { Json }
import storage
import extra/undo { History }
import ../island
import ../rules/briefing { Briefing }
import ../rules/call_log { CallLog }
import ../rules/chain { StopId }
import ../rules/issue { Issue }
import ../rules/older_log { OlderLog }
import ../rules/plan { Plan, Refusal }
import ./delivery

// `next_id` is outside the plan so that Undo can't wind it back. A new stop could otherwise take
// the id of an old one, and the log would say that it had been called.
//
// An older save's calls wait in `undated` until she first changes the book or the issue.
pub data Book { plan: Plan, log: CallLog, next_id: StopId, undated: OlderLog? = none }

pub Book is Json {
  is_saved = true
  version = 2

  fn upgrade(take old: OlderBook) -> Book {
    Book { plan: old.plan, log: CallLog(old.log.agreed), next_id: old.next_id, undated: old.log }
  }
}

pub data OlderBook is Json { plan: Plan, log: OlderLog, next_id: StopId }

pub fn Book.new(plan: Plan) -> Book {
  last_id = plan.stops.keys().max() else panic("there's a printer")
  Book { plan, log: CallLog(plan), next_id: last_id + 1 }
}

fn Book.dated_log(self, issue: Issue) -> CallLog {
  if @undated is some(older) { older.dated(@plan, issue) } else { @log }
}

fn Book.date_calls(edit self, issue: Issue) {
  if @undated.take() is some(older) { @log = older.dated(@plan, issue) }
}

// Only `:unsent` outlasts a killed browser. Until there's a book there, the page uses any that an
// earlier version left in `:local`.
var is_inheriting = Storage.get(:unsent, "book") is none
live inherited = storage.slot("book", Book(island.orrasay()))
live fallback = if @is_inheriting { @inherited.value } else { Book(island.orrasay()) }
live saved = storage.slot("book", @fallback, area: :unsent, on.outside_change: notice_change())

pub live plan = @saved.value.plan
pub live log = @saved.value.dated_log(delivery.issue)
pub live is_unreadable = @saved.is_unreadable or (@saved.found is none and @inherited.is_unreadable)

// Only the plan has a history, since a phone call can't be undone.
var history = History<Plan>.new(max_steps: 200)

// The plan that the history leads up to.
var present = @plan

pub live can_undo = @history.can_undo()
pub live can_redo = @history.can_redo()

// It goes up whenever the plan may have changed.
pub var revision = 0

// Makes a change as one step of Undo. If any part of it is refused, none of it is made.
pub fn change<E>(make_change: fn(edit Plan) fails E | Refusal) fails E | Refusal {
  if catch_up() { fail Refusal.out_of_date }
  var changed = @plan
  @history.change(edit changed, make_change)
  save(changed, notes_people: true)
}

pub fn step_back() -> Bool {
  if catch_up() { return false }
  var changed = @plan
  if not @history.undo(edit changed) { return false }
  save(changed)
  true
}

pub fn step_forward() -> Bool {
  if catch_up() { return false }
  var changed = @plan
  if not @history.redo(edit changed) { return false }
  save(changed)
  true
}

pub fn fresh_id() -> StopId {
  @saved.change(it => {
    it.next_id += 1
    it.next_id - 1
  })
}

pub fn record_call(id: StopId) {
  (shown, issue) = (@plan, delivery.issue)
  date_older_calls()
  @saved.change(it => it.log.tell(id, shown, issue))
}

pub fn take_back_call(id: StopId, knew: Briefing?) {
  issue = delivery.issue
  @saved.change(it => it.log.record(id, issue, knew))
}

// This isn't done as the page opens, since a save then could replace one that a crash had taken.
pub fn date_older_calls() {
  issue = delivery.issue
  if @saved.value.undated is not none { @saved.change(it => it.date_calls(issue)) }
}

pub fn start_over() {
  sample = Book(island.orrasay())

  // Another tab's history may still have stops, so their ids aren't given out again.
  @saved.change(it => it = Book { ..sample, next_id: max(it.next_id, sample.next_id) })
  forget_history()
}

// A tab that's asleep can miss another's saves. Returns whether this one was showing an old plan.
fn catch_up() -> Bool {
  shown = @plan
  @saved.read_again()
  @plan != shown
}

// Undo and Redo note nobody, since they may pass back through details that she has corrected.
fn save(take changed: Plan, notes_people: Bool = false) {
  before = @plan
  date_older_calls()
  @saved.change(it => {
    it.plan = copy changed
    if notes_people {
      it.log.note_people(before)
      it.log.note_people(changed)
    }
  })

  @present = changed
  @revision += 1
}

// Another tab may only have ticked off a call, which Undo leaves alone.
fn notice_change() {
  if @plan != @present { forget_history() }
}

// Once the plan has been replaced, as by another tab, Undo would erase the new one.
fn forget_history() {
  @history.clear()
  @present = @plan
  @revision += 1
}
