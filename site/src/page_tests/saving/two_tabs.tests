// Two tabs share one book, and neither erases the other's work.
import json
import test_tabs { BrowserTab, css, open_tab }
import ../../rules/fixtures { edited_plan, ferry, glen, hill, islet, newcomer, porch, van }
import ../../rules/stop { Stop }
import ../../saved_book { Book }
import ../helpers/actions {
  act_on, click_all, cut, edit_details, relink, send_away, tap_label, tap_stop,
}
import ../helpers/maps { open_small_plan, small_labels }
import ../helpers/readings { Tally, label, labels, one_offs, refusals, tally }
import ../helpers/timeline { Timeline }

with test_tabs

const too_late = "The map has changed since you began. Try again."

test "a stop's form doesn't overwrite what another tab has changed" {
  tab = open_small_plan()
  act_on(tab, van, "Edit details")
  edit_details(open_tab("/"), van, "Phone", "07700 900999")
  tab.type("Name on the map", "Red van")
  tab.click("Save")
  expect refusals(tab) == [too_late]
  tap_stop(tab, van)
  expect tab.is_visible("Vera · 07700 900999")
}

test "a tab that slept through another's work doesn't erase it" {
  tab = open_small_plan()
  tab.hide()
  tab.store(:unsent, "book", json.encode(Book(edited_plan([:add(newcomer)]))), is_heard: false)
  tab.show()
  relink(tab, hill, ferry)
  expect tab.is_visible(css("#stop-{newcomer}")) and refusals(tab) == [too_late]
  relink(tab, hill, ferry)
  expect label(tab, hill) == "Ferry to Hill: 1 bundle + 5 loose 3 slips"
}

test "a first tap lapses if another tab removes its stop" {
  tab = open_small_plan()
  tap_label(tab, van)
  expect tab.is_visible("Nobody")
  act_on(open_tab("/"), van, "Remove from the map")
  expect not tab.is_visible("Nobody") and tab.is_visible("Add")
}

test "two tabs can't make a loop between them, or undo each other's work" {
  first = open_small_plan()
  second = open_tab("/")
  relink(first, hill, van)
  tap_label(first, van)
  relink(second, ferry, van)
  tap_stop(first, ferry)
  expect label(first, van) == "Press to Van: 3 bundles + 10 loose 4 slips"
  expect labels(first) == labels(second) and first.is_disabled("Undo")
}

test "a form closes if its stop is removed in another tab" {
  tab = open_small_plan()
  act_on(tab, van, "Edit details")
  expect tab.count(css("form")) == 1
  act_on(open_tab("/"), van, "Remove from the map")
  expect tab.count(css("form, .details")) == 0
}

test "a form doesn't overwrite what another tab has changed" {
  first = open_small_plan()
  act_on(first, islet, "See the subscribers")
  first.click("Edit Reader 70")
  second = open_tab("/")
  act_on(second, islet, "See the subscribers")
  second.click("Edit Reader 70")
  second.type("To issue", "48")
  second.click("Save")
  first.click("Save")
  expect refusals(first) == [too_late]
  expect tally(first) == Tally(69, 69, 0, 4)
}

test "deleting a reader in two tabs doesn't delete the next one too" {
  first = open_small_plan()
  act_on(first, islet, "See the subscribers")
  second = open_tab("/")
  act_on(second, islet, "See the subscribers")
  for target in ["Edit Reader 70", "Delete"] {
    for tab in [first, second] { tab.click(target) }
  }

  expect refusals(second) == [too_late]
  expect tally(second) == Tally(69, 69, 0, 4)
}

test "two tabs that each press the button repeat a one-off once" {
  tab = open_small_plan()
  relink(tab, hill, ferry)
  click_all(tab, ["No. 49 only", "Next issue"])
  other = open_tab("/")
  for it in [tab, other] { it.click("Same as No. 49") }
  expect one_offs(tab) == ["Hill collects from Ferry."] and labels(other) == labels(tab)
}

test "a removal can still be undone after a call is ticked off in another tab" {
  tab = open_small_plan()
  act_on(tab, van, "Remove from the map")
  open_tab("/").click("Told Van")
  expect tab.is_enabled("Undo")
  tab.click("Undo")
  expect labels(tab) == small_labels
}

test "Undo and Redo outlast whatever another tab does, if it leaves the map as it was" {
  set_time_limit(120s)
  tab = open_small_plan()
  var timeline = Timeline(tab)
  for round in [hill, glen] {
    relink(tab, round, ferry)
    expect timeline.note_change(tab)
  }

  expect timeline.undo(tab)

  other = open_tab("/")
  taps: List<Text> = [
    "Told Hill", "Put back", css("#label-{van}"), css("#stop-{porch}"), css("#stop-0"),
    css("#stop-{hill}"), "Edit details", "Save", "Remove from the map", "Settings", "Bundles of 20",
  ]
  for target in taps {
    other.click(target)
    expect not timeline.note_change(tab)
  }

  if each(false, true) { timeline.reload(tab) }
  expect timeline.redo(tab)
  for _ in 0..2 { expect timeline.undo(tab) }
}

test "another tab's change ends Undo and Redo, and a reload doesn't bring them back" {
  tab = open_small_plan()
  for round in [hill, glen] { relink(tab, round, ferry) }
  tab.click("Undo")
  if each(false, true) { tab.reload() }
  other = open_tab("/")
  relink(other, islet, van)
  for _ in 0..2 {
    expect tab.is_disabled("Undo") and tab.is_disabled("Redo")
    tab.reload()
  }

  other.reload()
  expect other.is_enabled("Undo")
}

test "a tab that's closed and opened again can still undo" {
  tab = open_small_plan()
  act_on(tab, van, "Remove from the map")
  tab.close()
  again = open_tab("/")
  again.click("Undo")
  expect labels(again) == small_labels
}

// Each way to change the book.
type Job =
  | relink
  | link
  | cut
  | cover
  | away
  | uncovered
  | switch_scope
  | cancel_one_off
  | repeat_one_offs
  | remove
  | add
  | amend
  | subscribe
  | renew
  | tell
  | undo
  | redo

// Does all of a job but its last tap, and returns what to tap.
fn begin(tab: BrowserTab, job: Job) -> Text {
  match job {
    :relink | :cut => tap_label(tab, hill)
    :link => act_on(tab, ferry, "Hand to someone")
    :cover => act_on(tab, porch, "Dropped out? Find cover")
    :away | :uncovered => act_on(tab, porch, "Away")
    :switch_scope => relink(tab, hill, ferry)
    :cancel_one_off => send_away(tab, porch, ferry)
    :repeat_one_offs => {
      send_away(tab, porch, ferry)
      tab.click("Next issue")
    }
    :remove => tap_stop(tab, porch)
    :add => tab.click("Add")
    :amend => act_on(tab, van, "Edit details")
    :subscribe | :renew => {
      act_on(tab, islet, "See the subscribers")
      tab.click(if job == :renew { "Edit Reader 70" } else { "New subscriber" })
      tab.type("Reader's name", "Ada")
    }
    :tell | :undo | :redo => {}
  }

  match job {
    :relink | :cover | :away => css("#stop-{ferry}")
    :link => css("#stop-{glen}")
    :cut | :uncovered => "Nobody"
    :switch_scope => "No. 49 only"
    :cancel_one_off => css(".one-offs button")
    :repeat_one_offs => "Same as No. 49"
    :remove => "Remove from the map"
    :add => "Add to the map"
    :amend | :subscribe | :renew => "Save"
    :tell => "Told Glen"
    :undo => "Undo"
    :redo => "Redo"
  }
}

fn stored_book(tab: BrowserTab) -> Book {
  json.decode<Book>(tab.stored(:unsent, "book") else panic("the book is saved"))
}

test "what another tab saves in the middle of any job outlasts the job, and Undo" {
  set_time_limit(120s)
  tab = open_small_plan()
  cut(tab, glen)
  relink(tab, hill, van)
  tab.click("Undo")
  last_tap = begin(tab, Job.all[each(0..Job.all.size)])

  var theirs = stored_book(tab)
  theirs.plan.edit_stop(van, Stop { kind: :van, name: "Red van" })
  tab.store(:unsent, "book", json.encode(theirs), is_heard: each(true, false))
  for target in [last_tap, "Close the list", css(".dock button", text: "Cancel"), "Undo", "Undo"] {
    if tab.is_visible(target) and tab.is_enabled(target) { tab.click(target) }
    expect stored_book(tab).plan.stops[van].name == "Red van"
  }

  expect labels(tab) == labels(open_tab("/"))
}
