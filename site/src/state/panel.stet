// What the panel shows. It's always beside the diagram on a wide screen, and is a sheet otherwise.
import ../rules/chain { StopId }
import ./book

pub type Topic = calls | stop(StopId)

var chosen: Topic? = none

// A stop may be taken away while it's showing, by Undo or in another tab.
pub live topic: Topic? = if @chosen is some(:stop(id)) and not book.plan.stops.has(id) {
  none
} else {
  @chosen
}

pub fn open(next: Topic) {
  @chosen = next
  Window.focus("panel-title")
}

pub fn close() { @chosen = none }
