// Whatever is tapped, in whatever order, the rules hold on the screen.
import test_tabs { BrowserTab, css }
import ../rules/fixtures { hill, islet, newcomer }
import ../rules/plan { printer }
import ./helpers/actions { act_on, cancel_oldest, change_person, tap_if_there }
import ./helpers/maps { open_small_plan, small_labels }
import ./helpers/readings { labels, loose_ends, one_offs, tally, to_call }
import ./helpers/timeline { Timeline }

with test_tabs

type StopOrNewcomer = Int where printer <= it <= newcomer
type Round = Int where hill <= it <= islet
type Presses = Int where 0 <= it <= 2

table Button | title: Str {
  remove     | "Remove from the map"
  cover      | "Dropped out? Find cover"
  hand       | "Hand to someone"
  supplier   | "Choose a supplier"
  away       | css(".absence button")
}

// She opens a stop, presses one of its buttons, and taps a second stop. If the bar then offers
// another scope, she may take it.
data Attempt { first: StopOrNewcomer, button: Button, second: StopOrNewcomer, switches: Bool }

type Chore = add_stop | change_person(Round) | subscribe(Round) | end_subscription(Round)

type Sequel =
  | retrace(back: Presses, reloads: Bool, forward: Presses)
  | chore(Chore)
  | cancel_one_off
  | repeat_one_offs

data Turn { attempt: Attempt, then: Sequel }

fn expect_counts_to_add_up(tab: BrowserTab) {
  (paid, on_their_way, stranded) = tally(tab).copies()
  expect paid == on_their_way + stranded and stranded == loose_ends(tab).sum()
}

fn make_attempt(tab: BrowserTab, attempt: Attempt, edit timeline: Timeline) {
  tap_if_there(tab, css("#stop-{attempt.first}"))
  tap_if_there(tab, attempt.button.title)
  before = labels(tab)
  tap_if_there(tab, css("#stop-{attempt.second}"))
  if tab.is_visible(css(".refusal")) { expect labels(tab) == before }
  if attempt.switches and tab.is_visible(css(".other-scope")) {
    expect timeline.note_change(tab)
    tab.click(css(".other-scope"))
    timeline.note_switch(tab)
  }

  tab.press("escape")
}

// The name is new each time, so every chore is a change.
fn do_chore(tab: BrowserTab, chore: Chore, name: Str) {
  match chore {
    :add_stop => {
      tab.click("Add")
      tab.click("Add to the map")
    }
    :change_person(round) => {
      act_on(tab, round, "Edit details")
      tab.type("Who to ring", name)
      tab.click("New person")
      tab.click("Save")
    }
    :subscribe(round) | :end_subscription(round) => {
      act_on(tab, round, "See the subscribers")
      tab.click(
        if chore is :subscribe(_) { "New subscriber" } else { css("tbody tr:first-child button") }
      )
      tab.type("Reader's name", name)
      if chore is :end_subscription(_) {
        for field in ["From issue", "To issue"] { tab.type(field, "9") }
      }

      tab.click("Save")
      tab.click("Close the list")
    }
  }

  tab.press("escape")
}

test "no copy is ever lost, and Undo and Redo pass through every map" (turns: [Turn; 5]) {
  set_time_limit(120s)
  tab = open_small_plan()
  var timeline = Timeline(tab)
  for number, turn in turns {
    (before, paid) = (timeline.plan(), tally(tab).paid)
    make_attempt(tab, turn.attempt, edit timeline)
    _ = timeline.note_change(tab)
    expect timeline.plan().subscriptions == before.subscriptions
    expect tally(tab).paid == paid
    expect_counts_to_add_up(tab)

    match turn.then {
      :chore(chore) => {
        do_chore(tab, chore, "Z{number}")
        expect timeline.note_change(tab)
      }
      :cancel_one_off => if not one_offs(tab).is_empty() {
        cancel_oldest(tab)
        expect timeline.note_change(tab)
      }
      :repeat_one_offs => {
        shown = labels(tab)
        tab.click("Next issue")
        expect tab.is_visible("Same as No. 49") == not timeline.plan().one_offs_in(49).is_empty()
        tap_if_there(tab, "Same as No. 49")
        expect_counts_to_add_up(tab)
        tab.click("Previous issue")
        expect labels(tab) == shown
        _ = timeline.note_change(tab)
      }
      :retrace(back, reloads, forward) => {
        for _ in 0..back { _ = timeline.undo(tab) }
        if reloads { timeline.reload(tab) }
        for _ in 0..forward { _ = timeline.redo(tab) }
      }
    }

    expect tally(tab).paid == timeline.plan().subscriptions.count(it => it.first <= 49 <= it.last)
    expect_counts_to_add_up(tab)
  }

  while timeline.undo(tab) {}
  expect labels(tab) == small_labels and to_call(tab) == []
  while timeline.redo(tab) {}
}

test "random clicking and typing breaks nothing" {
  set_time_limit(180s)
  tab = open_small_plan(width: each(390, 1440))
  tab.run_random_steps(60)
  tab.reload()
  expect_counts_to_add_up(tab)
}
