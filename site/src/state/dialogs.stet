// Which dialog is open. They're drawn outside the panel, so that turning a tablet, which swaps the
// panel for a sheet, doesn't lose what's been typed.
import ../rules/chain { StopId }
import ./book

pub type Dialog = new_stop | edit_stop(StopId) | subscribers(StopId)

var chosen: Dialog? = none

pub live showing: Dialog? = match @chosen {
  some(:edit_stop(id) | :subscribers(id)) if not book.plan.stops.has(id) => none
  else => @chosen
}

pub fn open(next: Dialog) { @chosen = next }

pub fn close() { @chosen = none }
