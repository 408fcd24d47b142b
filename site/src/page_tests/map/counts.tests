// The counts on the arrows, in the totals and in a stop's details, for any issue and bundle size.
import test_tabs { css, wait }
import ../../rules/fixtures { glen, hill, porch, shore, van }
import ../helpers/actions { act_on, click_all, relink, tap_stop }
import ../helpers/maps { open_small_plan, small_labels }
import ../helpers/readings { Tally, label, labels, tally }

with test_tabs

test "every arrow is labeled with its bundles, loose copies and slips" {
  expect labels(open_small_plan()) == small_labels
}

test "another issue changes every count upstream" {
  tab = open_small_plan()
  expect tally(tab) == Tally(70, 70, 0, 4)
  tab.click("Next issue")
  expect tally(tab) == Tally(70, 70, 0, 7)
  expect labels(tab) == [
    "Press to Van: 3 bundles + 3 loose no slips",
    "Van to Porch: 2 bundles + 4 loose no slips",
    "Porch to Hill: 1 bundle + 2 loose no slips",
    "Porch to Glen: 1 bundle + 2 loose no slips",
    "Van to Shore: 0 bundles + 19 loose no slips",
    "Press to Ferry: 0 bundles + 7 loose 7 slips",
    "Ferry to Islet: 0 bundles + 7 loose 7 slips",
  ]

  tab.type("Issue", "No. 48 · December 2026")
  tab.reload()
  expect tally(tab) == Tally(52, 52, 0, 2)
    and label(tab, van) == "Press to Van: 2 bundles + 5 loose 2 slips"
}

test "there's no issue before the first" {
  tab = open_small_plan()
  tab.type("Issue", "No. 25 · January 2025")
  tab.type("Issue", "No. 2 · February 2023")
  tab.click("Previous issue")
  expect tab.is_disabled("Previous issue") and tally(tab) == Tally(0, 0, 0, 0)
}

test "another size of bundle repacks the same copies" {
  tab = open_small_plan()
  tab.click("Settings")
  tab.click("Bundles of 25")
  expect label(tab, van) == "Press to Van: 2 bundles + 13 loose 4 slips"
  expect tab.is_visible("Handoff map · bundles of 25")
}

test "the calls, the details and the subscribers follow the issue and the bundle size" {
  tab = open_small_plan()
  tab.click("Previous issue")
  tab.click("Settings")
  tab.click("Bundles of 10")
  relink(tab, glen, van)
  expect tab.texts(css("#call-{glen} b")) == ["1 bundle + 8 loose"]

  tap_stop(tab, van)
  expect tab.texts(css(".details h3")) == ["45 copies from Press", "Opens 1 bundle, and hands on"]
  expect tab.texts(css(".pickup p")) == ["4 bundles + 5 loose with 2 slips"]
  expect tab.texts(css(".drops li"))
    == ["Porch 2 bundles + 7 loose with 2 slips", "Glen 1 bundle + 8 loose", "Shore no copies"]

  act_on(tab, hill, "See the subscribers")
  expect tab.is_visible("No. 48 takes 27 copies and 2 slips.")
  tab.type("Find a reader", "slip")
  wait(1s)
  expect tab.texts(css("tbody button")) == ["Reader 26", "Reader 27"]
}

test "every screen is the same whether the issue and the bundles are chosen first or last" {
  set_time_limit(120s)
  var taps: List<Text> = [
    css("#label-{glen}"), css("#stop-{van}"), "Told Glen", css("#label-{hill}"), "Nobody",
    css("#stop-{van}"), "Remove from the map", css("#label-{hill}"), css("#stop-{shore}"),
  ]
  var choices: List<Text> = ["Settings", "Bundles of 12"]

  // A call is about the issue that was chosen at the time, so those two can't be swapped.
  if each(false, true) {
    choices.push("Previous issue")
    taps.retain(it => it != "Told Glen")
  }

  made = taps[..each(1..=taps.size)]
  expect screen_after(made, choices) == screen_after(choices, made)
}

// Each order gets a browser of its own, so that the two share no storage.
fn screen_after(first: [Text], then: [Text]) -> Text {
  tab = open_small_plan(browser: first[0])
  click_all(tab, first)
  click_all(tab, then)

  // The offer to make a link a one-off is only in the issue where it was made.
  tab.screen().replace("[No. 48 only]\n", "")
}

test "a stop's details say what it collects, opens and hands on" {
  tab = open_small_plan(width: each(390, 1440))
  tap_stop(tab, porch)
  expect tab.texts(css(".details h3")) == ["43 copies from Van", "Opens 1 bundle, and hands on"]
  expect tab.texts(css(".pickup p")) == ["2 bundles + 3 loose with 3 slips"]
  expect tab.count(css(".pile .bundle")) == 2 and tab.count(css(".pile .loose")) == 3
  expect tab.texts(css(".drops li")) == ["Hill 1 bundle + 5 loose with 3 slips", "Glen 18 loose"]
  tab.click("Close")
  expect tab.count(css(".details")) == 0
}
