// This tab's steps of Undo and Redo. Only the plan has them, since a phone call can't be undone.
import ../rules/history { History }
import ../rules/plan { Plan }
import ./storing { kept_book }

const saved_steps = 10

pub helper undo_steps(saved: kept_book) {
  var opened_at = Clock.now().ms()
  var history = if was_changed_elsewhere() { History() } else { saved.value.recent }

  pub live can_undo = @history.can_undo()
  pub live can_redo = @history.can_redo()

  // The steps that are saved with the plan, and so outlast a reload.
  pub fn recent() -> History { @history.nearest(saved_steps) }

  // Where Undo would lead.
  pub fn previous() -> Plan? { @history.previous(saved.value.plan) }

  pub fn record(before: Plan, after: Plan) { @history.record(before, after) }

  // These two take a step, and return the plan that it leads to.
  pub fn undo() -> Plan? { @history.undo(saved.value.plan) }
  pub fn redo() -> Plan? { @history.redo(saved.value.plan) }

  // Once the plan has been replaced, Undo would erase the new one.
  pub fn forget() { @history = History() }

  // A change from before the page opened isn't another tab's, but one that a crash had taken.
  pub fn follow_outside_change() {
    if saved.value.changed_at >= @opened_at { return forget() }
    @history = saved.value.recent
    mark()
  }

  // Each tab marks the change that its steps lead up to, so that a reload can tell whether another
  // has made one since. A new tab has no mark, and carries on from the saved steps.
  pub fn mark() {
    _ = Storage.set(:session, "history mark", "{saved.value.changed_at}")
  }

  fn was_changed_elsewhere() -> Bool {
    Storage.get(:session, "history mark")?.to_int() is some(marked)
      and marked < saved.value.changed_at
  }

  task mark_new_tab {
    if not was_changed_elsewhere() { mark() }
  }
}
