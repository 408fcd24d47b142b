// Undo and Redo, before and after a reload.
import test_tabs { BrowserTab, open_tab }
import ../rules/fixtures { ferry, glen, hill, islet, porch, shore, van }
import ../rules/plan { printer }
import ./helpers/actions { act_on, cancel_oldest, cut, relink, send_away, tap_label, tap_stop }
import ./helpers/maps { mill_glen, open_small_plan, post_van, shop_porch, small_labels }
import ./helpers/readings { Tally, label, labels, one_offs, tally, to_call }
import ./helpers/timeline { Timeline }

with test_tabs

test "Undo and Redo go a step at a time, and drop a half-made link" {
  tab = open_small_plan()
  relink(tab, hill, ferry)
  after_one = labels(tab)
  relink(tab, glen, van)
  tab.click("Undo")
  expect labels(tab) == after_one
  tap_label(tab, glen)
  tab.press("ctrl+z")
  tap_stop(tab, ferry)
  expect labels(tab) == small_labels and tab.is_disabled("Undo")
  tab.click("Redo")
  expect labels(tab) == after_one
}

test "Undo brings back a removed carrier with all its links" {
  tab = open_small_plan()
  act_on(tab, each(van, porch, ferry), "Remove from the map")
  expect labels(tab) != small_labels
  tab.click("Undo")
  expect labels(tab) == small_labels and tally(tab) == Tally(70, 70, 0, 4) and to_call(tab) == []
}

fn relink_often(tab: BrowserTab, count: Int) -> Timeline {
  var timeline = Timeline(tab)
  for step in 0..count {
    relink(tab, [hill, glen, shore, islet][step % 4], [printer, van, ferry][step / 4 % 3])
    expect timeline.note_change(tab)
  }

  timeline
}

test "the nearest ten steps each way outlast a reload" {
  set_time_limit(120s)
  tab = open_small_plan()
  var timeline = relink_often(tab, 23)
  for _ in 0..11 { expect timeline.undo(tab) }
  timeline.reload(tab)
  for _ in 0..10 { expect timeline.undo(tab) }
  for _ in 0..20 { expect timeline.redo(tab) }
}

test "Undo goes back 200 steps and no further, and Redo makes them all again" {
  set_time_limit(480s)
  tab = open_small_plan()
  var timeline = relink_often(tab, 203)
  for _ in 0..200 { expect timeline.undo(tab) }
  expect tab.is_disabled("Undo")
  for _ in 0..200 { expect timeline.redo(tab) }
  expect tab.is_disabled("Redo")
}

test "a call or a refusal doesn't cost her a Redo" {
  tab = open_small_plan()
  var timeline = Timeline(tab)
  cut(tab, glen)
  expect timeline.note_change(tab)
  relink(tab, hill, ferry)
  expect timeline.note_change(tab)
  expect timeline.undo(tab)

  tab.click("Told Glen")
  relink(tab, van, porch)
  tab.click("Cancel")
  expect not timeline.note_change(tab)
  expect timeline.redo(tab)
}

test "the keys undo and redo a removal, though the button that had the focus has gone" {
  tab = open_small_plan(width: each(390, 1440))
  act_on(tab, van, "Remove from the map")
  without_van = labels(tab)
  tab.press("ctrl+z")
  expect labels(tab) == small_labels
  tab.press("ctrl+shift+z")
  expect labels(tab) == without_van and without_van != small_labels
}

test "the keys undo a Cancel, though the list of one-offs has gone" {
  tab = open_small_plan(width: each(390, 1440))
  send_away(tab, van, ferry)
  cancel_oldest(tab)
  expect labels(tab) == small_labels
  tab.press("ctrl+z")
  expect one_offs(tab) == ["Van is away, and Ferry covers."]
}

test "a reload keeps the map, and its history" {
  tab = open_tab("/")
  sample = labels(tab)
  relink(tab, mill_glen, shop_porch)
  moved = labels(tab)
  act_on(tab, post_van, "Remove from the map")
  tab.reload()
  expect tally(tab).copies() == (266, 178, 88) and tab.is_enabled("Undo")
  tab.click("Undo")
  expect tally(tab).copies() == (266, 266, 0)
  expect label(tab, post_van).starts_with("Quay Press to Post van: 4 bundles + 8 loose")
  tab.click("Undo")
  expect labels(tab) == sample and to_call(tab) == []
  tab.reload()
  tab.click("Redo")
  expect labels(tab) == moved and label(tab, mill_glen).starts_with("Shop porch to")
}
