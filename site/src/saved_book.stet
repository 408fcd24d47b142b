// The manager's book, as it's saved in the browser: her plan, her log of calls and her latest
// steps.
import json { Json }
import ./rules/call_log { CallLog }
import ./rules/chain { StopId }
import ./rules/history { History }
import ./rules/issue { Issue }
import ./rules/older_log { OlderLog }
import ./rules/plan { Plan }

pub data Book {
  plan: Plan,
  log: CallLog,

  // This is outside the plan so that Undo can't wind it back. A new stop could otherwise take the
  // id of an old one, and the log would say that it had been called.
  next_id: StopId,

  // The steps of Undo and Redo that outlast a reload.
  recent: History = History(),

  // When the plan last changed, in milliseconds. It rises each time, whatever the clock does.
  changed_at: Int = 0,

  // An older save's calls wait here until she first changes the book or the issue.
  undated: OlderLog? = none,
}

pub Book is Json {
  is_saved = true
  version = 2

  fn upgrade(take old: OlderBook) -> Book {
    Book { plan: old.plan, log: CallLog(old.log.agreed), next_id: old.next_id, undated: old.log }
  }
}

pub data OlderBook is Json { plan: Plan, log: OlderLog, next_id: StopId }

pub fn Book.new(plan: Plan) -> Book {
  last_id = plan.stops.keys().max() else panic("there's a printer")
  Book { plan, log: CallLog(plan), next_id: last_id + 1 }
}

pub fn Book.set_plan(edit self, plan: Plan, recent: History, now: Moment) {
  @plan = plan
  @recent = recent
  @changed_at = max(now.ms(), @changed_at + 1)
}

// The log, with any older save's calls counted as told for this issue.
pub fn Book.dated_log(self, issue: Issue) -> CallLog {
  if @undated is some(older) { older.dated(@plan, issue) } else { @log }
}

pub fn Book.date_calls(edit self, issue: Issue) {
  if @undated.take() is some(older) { @log = older.dated(@plan, issue) }
}
