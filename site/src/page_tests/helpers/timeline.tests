// A plain model of Undo and Redo: every map that the page has shown, and which of them it's at.
import json
import test_tabs { BrowserTab }
import ../../rules/plan { Plan }
import ../../saved_book { Book }
import ./readings { labels }

const promised_steps = 200
const steps_after_reload = 10

data Sight { labels: List<Text>, saved: Plan }

fn look(tab: BrowserTab) -> Sight {
  text = tab.stored(:unsent, "book") else tab.stored(:local, "book") else panic("the book is saved")
  Sight { labels: labels(tab), saved: json.decode<Book>(text).plan }
}

pub type Timeline { sights: List<Sight>, at: Int = 0 }

pub fn Timeline.new(tab: BrowserTab) -> Timeline { Timeline { sights: [look(tab)] } }

pub fn Timeline.plan(self) -> Plan { @sights[@at].saved }

// Returns whether the map has changed. If it has, that's one step, and nothing can be redone.
pub fn Timeline.note_change(edit self, tab: BrowserTab) -> Bool {
  sight = look(tab)
  is_changed = sight != @sights[@at]
  if is_changed {
    @sights.truncate(@at + 1)
    @sights.push(sight)
    if @at == promised_steps { @sights.remove(0) } else { @at += 1 }
  }

  @expect_buttons(tab)
  is_changed
}

// The latest change has been given another scope, which takes its place and adds no step.
pub fn Timeline.note_switch(edit self, tab: BrowserTab) {
  @sights[@at] = look(tab)
  @expect_buttons(tab)
}

// These two press the button, and expect the map that it should lead to. They return false if
// there's none.
pub fn Timeline.undo(edit self, tab: BrowserTab) -> Bool { @go(tab, "Undo", @at - 1) }

pub fn Timeline.redo(edit self, tab: BrowserTab) -> Bool { @go(tab, "Redo", @at + 1) }

pub fn Timeline.reload(edit self, tab: BrowserTab) {
  tab.reload()
  @sights.truncate(min(@sights.size, @at + 1 + steps_after_reload))
  forgotten = max(@at - steps_after_reload, 0)
  @sights.remove_range(0, forgotten)
  @at -= forgotten
  expect not @note_change(tab)
}

fn Timeline.go(edit self, tab: BrowserTab, button: Str, to: Int) -> Bool {
  if to < 0 or to >= @sights.size { return false }
  tab.click(button)
  @at = to
  expect look(tab) == @sights[to]
  @expect_buttons(tab)
  true
}

fn Timeline.expect_buttons(self, tab: BrowserTab) {
  expect tab.is_enabled("Undo") == (@at > 0)
  expect tab.is_enabled("Redo") == (@at < @sights.size - 1)
}
