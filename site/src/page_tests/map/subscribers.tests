// A round's list of readers, and adding, renewing, moving and deleting them.
import test_tabs { BrowserTab, css, open_tab, wait }
import ../../rules/chain { StopId }
import ../../rules/fixtures { ferry, hill, islet }
import ../../rules/issue { Issue }
import ../helpers/actions { act_on, choose_issue, click_all }
import ../helpers/maps { high_crofts, open_small_plan, the_light }
import ../helpers/readings { Tally, label, tally, to_call }

with test_tabs

fn open_islet() -> BrowserTab {
  tab = open_small_plan()
  act_on(tab, islet, "See the subscribers")
  tab
}

test "a round lists its own readers, and what each gets of this issue" {
  tab = open_small_plan()
  act_on(tab, hill, "See the subscribers")
  expect tab.is_visible("No. 49 takes 25 copies and 3 slips.")
  tab.type("Find a reader", "lapsed")
  wait(1s)
  expect tab.texts(css("tbody td"))
    == ["Reader 26", "37", "48", "Lapsed", "Reader 27", "37", "48", "Lapsed"]
  tab.type("Find a reader", "slip")
  wait(1s)
  expect tab.texts(css("tbody button")) == ["Reader 23", "Reader 24", "Reader 25"]
}

test "a new subscriber adds a copy all the way back to the printer" {
  tab = open_islet()
  tab.click("New subscriber")
  expect tab.is_disabled("Save") and tab.value("To issue") == "60"
  tab.type("Reader's name", "Ada")
  tab.click("Save")
  tab.click("Close the list")
  tab.click("3 calls")
  expect tally(tab) == Tally(71, 71, 0, 4) and to_call(tab) == ["Press", "Ferry", "Islet"]
}

test "a subscription for one later issue has a copy and a slip in just that issue" {
  set_time_limit(120s)
  tab = open_tab("/")
  act_on(tab, the_light, "See the subscribers")
  tab.click("New subscriber")
  tab.type("Reader's name", "Ada")
  for field in ["From issue", "To issue"] { tab.type(field, "51") }
  finish_with(tab, "Save")
  for status in ["Not started", "Not started", "Copy and slip", "Lapsed"] {
    act_on(tab, the_light, "See the subscribers")
    expect tab.texts(css("tbody td"))[..4] == ["Ada", "51", "51", status]
    click_all(tab, ["Close the list", "Close", "Next issue"])
  }

  expect tally_in(tab, 49).paid == 266 and tally_in(tab, 51).paid == 262
}

test "a renewal takes away the slip" {
  tab = open_islet()
  tab.click("Edit Reader 71")
  tab.click("Add a year")
  expect tab.is_visible("February 2028")
  tab.click("Save")
  expect tab.texts(css("tbody td"))[4..8] == ["Reader 71", "39", "62", "Copy"]
  tab.click("Close the list")
  tab.click("Next issue")
  expect label(tab, ferry) == "Press to Ferry: 0 bundles + 7 loose 6 slips"
}

test "a reader who moves house is still counted once" {
  tab = open_islet()
  tab.click("Edit Reader 70")
  tab.type("Round", "Hill")
  tab.click("Save")
  tab.click("Close the list")
  expect tally(tab) == Tally(70, 70, 0, 4)
    and label(tab, hill) == "Porch to Hill: 1 bundle + 6 loose 3 slips"
}

test "a subscription can't be saved with issues that make no sense" {
  tab = open_islet()
  tab.click("Edit Reader 70")
  last = each("38", "0", "", "soon")
  tab.type("To issue", last)
  expect tab.is_disabled("Save")
  expect tab.is_visible("The last issue can't come before the first.") == (last == "38")
}

fn open_reader(tab: BrowserTab, round: StopId, reader: Str) {
  act_on(tab, round, "See the subscribers")
  tab.type("Find a reader", reader)
  wait(1s)
  tab.click("Edit {reader}")
}

fn finish_with(tab: BrowserTab, button: Str) { click_all(tab, [button, "Close the list", "Close"]) }

fn renew_mairi(tab: BrowserTab) {
  open_reader(tab, high_crofts, "Mairi Laurenson")
  tab.click("Add a year")
  finish_with(tab, "Save")
}

fn tally_in(tab: BrowserTab, issue: Issue) -> Tally {
  choose_issue(tab, issue)
  found = tally(tab)
  choose_issue(tab, 49)
  found
}

// Each row is an issue, with the copies and the slips that it has gained.
fn expect_gains(tab: BrowserTab, gains: [(Issue, Int, Int)]) {
  sample = open_tab("/", browser: "untouched")
  for (issue, copies, slips) in gains {
    (was, now) = (tally_in(sample, issue), tally_in(tab, issue))
    expect (now.paid, now.slips) == (was.paid + copies, was.slips + slips)
  }
}

test "a lapsed reader gets twelve issues from the chosen one, and then twelve more" {
  set_time_limit(120s)
  tab = open_tab("/")
  renew_mairi(tab)
  expect tally_in(tab, 49).paid == 267 and tally_in(tab, 48).paid == 263
  expect_gains(tab, [(46, 0, 0), (47, 0, 0), (60, 1, 1), (61, 0, 0)])

  tab.reload()
  renew_mairi(tab)
  expect_gains(tab, [(46, 0, 0), (49, 1, 0), (60, 1, 0), (72, 1, 1)])
}

test "the list has the chosen issue's term, and the form keeps the terms apart" {
  tab = open_tab("/")
  renew_mairi(tab)
  choose_issue(tab, 46)
  open_reader(tab, high_crofts, "Mairi Laurenson")
  expect tab.texts(css("tbody td")) == ["Mairi Laurenson", "11", "46", "Copy and slip"]
  expect (tab.value("From issue"), tab.value("To issue")) == ("49", "60")

  tab.type("From issue", "46")
  expect tab.is_visible("Also had Nos. 11 to 46.") and tab.is_disabled("Save")
  expect tab.is_visible("The first issue can't be one that they've already had.")
  tab.type("From issue", "11")
  expect not tab.is_visible("Also had Nos. 11 to 46.")
  finish_with(tab, "Save")
  expect_gains(tab, [(46, 0, -1), (47, 1, 0)])
}

test "a subscription is deleted as one step of Undo" {
  tab = open_tab("/")
  renew_mairi(tab)
  open_reader(tab, the_light, "Isla MacAskill")
  finish_with(tab, "Delete")
  expect tab.is_visible("Isla MacAskill's subscription is deleted.")
  expect tally(tab).paid == 266 and label(tab, the_light).contains("0 bundles + 8 loose")
  tab.click("Undo")
  expect tally(tab).paid == 267 and label(tab, the_light).contains("0 bundles + 9 loose")
}
