import test_tabs { css, open_tab }
import ./quay { label, labels, open_small_plan, small_labels, tally }
import ./rules/fixtures { van }

with test_tabs

test "the page starts with the sample island" {
  tab = open_tab("/")
  expect tab.count(css(".shape")) == 13 and tab.count(css(".shaft")) == 12
  expect tab.texts(css("#stop-0")) == ["Quay Press Alec"]
}

test "every arrow is labeled with its bundles, loose copies and slips" {
  expect labels(open_small_plan()) == small_labels
}

test "another issue changes every count upstream" {
  tab = open_small_plan()
  expect tally(tab) == "70 70 0 4"
  tab.click("Next issue")
  expect tally(tab) == "70 70 0 7"
  expect labels(tab) == [
    "Press to Van: 3 bundles + 3 loose no slips",
    "Van to Porch: 2 bundles + 4 loose no slips",
    "Porch to Hill: 1 bundle + 2 loose no slips",
    "Porch to Glen: 1 bundle + 2 loose no slips",
    "Van to Shore: 0 bundles + 19 loose no slips",
    "Press to Ferry: 0 bundles + 7 loose 7 slips",
    "Ferry to Islet: 0 bundles + 7 loose 7 slips",
  ]

  tab.type("Issue", "No. 48 · December 2026")
  tab.reload()
  expect tally(tab) == "52 52 0 2"
    and label(tab, van) == "Press to Van: 2 bundles + 5 loose 2 slips"
}

test "there's no issue before the first" {
  tab = open_small_plan()
  tab.type("Issue", "No. 25 · January 2025")
  tab.type("Issue", "No. 2 · February 2023")
  tab.click("Previous issue")
  expect tab.is_disabled("Previous issue") and tally(tab) == "0 0 0 0"
}

test "another size of bundle repacks the same copies" {
  tab = open_small_plan()
  tab.click("Settings")
  tab.click("Bundles of 25")
  expect label(tab, van) == "Press to Van: 2 bundles + 13 loose 4 slips"
  expect tab.is_visible("Handoff map · bundles of 25")
}
