import test_tabs { css, open_tab }
import ./quay { labels, open_small_plan, small_labels }

with test_tabs

test "the page starts with the sample island" {
  tab = open_tab("/")
  expect tab.count(css(".shape")) == 13 and tab.count(css(".shaft")) == 12
  expect tab.texts(css("#stop-0")) == ["Quay Press Alec"]
}

test "every arrow is labeled with its bundles, loose copies and slips" {
  expect labels(open_small_plan()) == small_labels
}
