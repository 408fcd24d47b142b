// Whatever is tapped, in whatever order, the rules hold on the screen.
import test_tabs { BrowserTab, css }
import ./quay { labels, open_small_plan, small_labels, to_call }

with test_tabs

type Place = Int where 0 <= it <= 7

table Button | title: Str {
  remove     | "Remove from the map"
  cover      | "Dropped out? Find cover"
  hand       | "Hand to someone"
  supplier   | "Choose a supplier"
}

// She opens a stop, presses one of its buttons, and taps a second stop.
data Attempt { first: Place, button: Button, second: Place }

fn tap_if_there(tab: BrowserTab, target: Str) {
  if tab.is_visible(target) { tab.click(target) }
}

fn expect_counts_to_add_up(tab: BrowserTab) {
  [paid, on_their_way, stranded, _] = numbers(tab, ".tally dd") else panic("there are four totals")
  expect paid == on_their_way + stranded and stranded == numbers(tab, ".loose-end b").sum()
}

fn numbers(tab: BrowserTab, selector: Str) -> List<Int> {
  tab.texts(css(selector)).filter_map(text => text.to_int())
}

test "no copy is ever lost, and Undo leads all the way back" (attempts: [Attempt; 5]) {
  set_time_limit(120s)
  tab = open_small_plan()
  for attempt in attempts {
    tap_if_there(tab, css("#stop-{attempt.first}"))
    tap_if_there(tab, attempt.button.title)
    before = labels(tab)
    tap_if_there(tab, css("#stop-{attempt.second}"))
    if tab.is_visible(css(".refusal")) { expect labels(tab) == before }
    tab.press("escape")
    expect numbers(tab, ".tally dd")[0] == 70
    expect_counts_to_add_up(tab)
  }

  while tab.is_enabled("Undo") { tab.click("Undo") }
  expect labels(tab) == small_labels and to_call(tab) == []
}

test "random clicking and typing breaks nothing" {
  set_time_limit(180s)
  tab = open_small_plan(width: each(390, 1440))
  tab.run_random_steps(60)
  tab.reload()
  expect_counts_to_add_up(tab)
}
