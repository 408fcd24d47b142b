import test_tabs { BrowserTab, css, open_tab, wait }
import ./quay { act_on, high_crofts, label, tally, the_light }
import ./rules/chain { StopId }
import ./rules/issue { Issue, cover_date }

with test_tabs

fn open_reader(tab: BrowserTab, round: StopId, reader: Str) {
  act_on(tab, round, "See the subscribers")
  tab.type("Find a reader", reader)
  wait(1s)
  tab.click("Edit {reader}")
}

fn finish_with(tab: BrowserTab, button: Str) {
  for target in [button, "Close the list", "Close"] { tab.click(target) }
}

fn renew_mairi(tab: BrowserTab) {
  open_reader(tab, high_crofts, "Mairi Laurenson")
  tab.click("Add a year")
  finish_with(tab, "Save")
}

fn choose(tab: BrowserTab, issue: Issue) { tab.type("Issue", "No. {issue} · {cover_date(issue)}") }

data Count { copies: Int, slips: Int }

fn count_in(tab: BrowserTab, issue: Issue) -> Count {
  choose(tab, issue)
  totals = tab.texts(css(".tally dd")).filter_map(text => text.to_int())
  choose(tab, 49)
  Count { copies: totals[0], slips: totals[3] }
}

// Each row is an issue, with the copies and the slips that it has gained.
fn expect_gains(tab: BrowserTab, gains: [(Issue, Int, Int)]) {
  sample = open_tab("/", browser: "untouched")
  for (issue, copies, slips) in gains {
    was = count_in(sample, issue)
    expect count_in(tab, issue) == Count { copies: was.copies + copies, slips: was.slips + slips }
  }
}

test "a lapsed reader gets twelve issues from the chosen one, and then twelve more" {
  set_time_limit(120s)
  tab = open_tab("/")
  renew_mairi(tab)
  expect count_in(tab, 49).copies == 267 and count_in(tab, 48).copies == 263
  expect_gains(tab, [(46, 0, 0), (47, 0, 0), (60, 1, 1), (61, 0, 0)])

  tab.reload()
  renew_mairi(tab)
  expect_gains(tab, [(46, 0, 0), (49, 1, 0), (60, 1, 0), (72, 1, 1)])
}

test "the list has the chosen issue's term, and the form keeps the terms apart" {
  tab = open_tab("/")
  renew_mairi(tab)
  choose(tab, 46)
  open_reader(tab, high_crofts, "Mairi Laurenson")
  expect tab.texts(css("tbody td")) == ["Mairi Laurenson", "11", "46", "Copy and slip"]
  expect (tab.value("From issue"), tab.value("To issue")) == ("49", "60")

  tab.type("From issue", "46")
  expect tab.is_visible("Also had Nos. 11 to 46.") and tab.is_disabled("Save")
  expect tab.is_visible("The first issue can't be one that they've already had.")
  tab.type("From issue", "11")
  expect not tab.is_visible("Also had Nos. 11 to 46.")
  finish_with(tab, "Save")
  expect_gains(tab, [(46, 0, -1), (47, 1, 0)])
}

test "a subscription is deleted as one step of Undo" {
  tab = open_tab("/")
  renew_mairi(tab)
  open_reader(tab, the_light, "Isla MacAskill")
  finish_with(tab, "Delete")
  expect tab.is_visible("Isla MacAskill's subscription is deleted.")
  expect tally(tab).starts_with("266 ") and label(tab, the_light).contains("0 bundles + 8 loose")
  tab.click("Undo")
  expect tally(tab).starts_with("267 ") and label(tab, the_light).contains("0 bundles + 9 loose")
}
