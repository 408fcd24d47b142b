import test_tabs { BrowserTab, css, open_tab, wait }
import ./quay { act_on, label, open_small_plan, refusals, tally, to_call }
import ./rules/fixtures { ferry, hill, islet }

with test_tabs

fn open_islet() -> BrowserTab {
  tab = open_small_plan()
  act_on(tab, islet, "See the subscribers")
  tab
}

test "a round lists its own readers, and what each gets of this issue" {
  tab = open_small_plan()
  act_on(tab, hill, "See the subscribers")
  expect tab.is_visible("No. 49 takes 25 copies and 3 slips.")
  tab.type("Find a reader", "lapsed")
  wait(1s)
  expect tab.texts(css("tbody td"))
    == ["Reader 26", "37", "48", "Lapsed", "Reader 27", "37", "48", "Lapsed"]
  tab.type("Find a reader", "slip")
  wait(1s)
  expect tab.texts(css("tbody button")) == ["Reader 23", "Reader 24", "Reader 25"]
}

test "a new subscriber adds a copy all the way back to the printer" {
  tab = open_islet()
  tab.click("New subscriber")
  expect tab.is_disabled("Save") and tab.value("To issue") == "60"
  tab.type("Reader's name", "Ada")
  tab.click("Save")
  tab.click("Close the list")
  tab.click("3 calls")
  expect tally(tab) == "71 71 0 4" and to_call(tab) == ["Press", "Ferry", "Islet"]
}

test "a renewal takes away the slip" {
  tab = open_islet()
  tab.click("Edit Reader 71")
  tab.click("Add a year")
  expect tab.is_visible("February 2028")
  tab.click("Save")
  expect tab.texts(css("tbody td"))[4..8] == ["Reader 71", "39", "62", "Copy"]
  tab.click("Close the list")
  tab.click("Next issue")
  expect label(tab, ferry) == "Press to Ferry: 0 bundles + 7 loose 6 slips"
}

test "a reader who moves house is still counted once" {
  tab = open_islet()
  tab.click("Edit Reader 70")
  tab.type("Round", "Hill")
  tab.click("Save")
  tab.click("Close the list")
  expect tally(tab) == "70 70 0 4"
    and label(tab, hill) == "Porch to Hill: 1 bundle + 6 loose 3 slips"
}

test "a subscription can't be saved with issues that make no sense" {
  tab = open_islet()
  tab.click("Edit Reader 70")
  last = each("38", "0", "", "soon")
  tab.type("To issue", last)
  expect tab.is_disabled("Save")
  expect tab.is_visible("The last issue can't come before the first.") == (last == "38")
}

test "a form doesn't overwrite what another tab has changed" {
  first = open_islet()
  first.click("Edit Reader 70")
  second = open_tab("/")
  act_on(second, islet, "See the subscribers")
  second.click("Edit Reader 70")
  second.type("To issue", "48")
  second.click("Save")
  first.click("Save")
  expect refusals(first) == ["The map has changed since you began. Try again."]
  expect tally(first) == "69 69 0 4"
}

test "deleting a reader in two tabs doesn't delete the next one too" {
  first = open_islet()
  second = open_tab("/")
  act_on(second, islet, "See the subscribers")
  for target in ["Edit Reader 70", "Delete"] {
    for tab in [first, second] { tab.click(target) }
  }

  expect refusals(second) == ["The map has changed since you began. Try again."]
  expect tally(second) == "69 69 0 4"
}
