// The example in README.md, under "Try it".
import test_tabs { css, open_tab }
import ./helpers/actions { tap_label, tap_stop }
import ./helpers/maps { high_crofts, kirk_porch, noon_ferry, post_van }
import ./helpers/readings { bar, label, to_call }

with test_tabs

test "the README's example runs as shown" {
  tab = open_tab("/")
  expect [high_crofts, post_van, kirk_porch, noon_ferry].map(id => label(tab, id)) == [
    "Kirk porch to High Crofts: 1 bundle + 17 loose 2 slips",
    "Quay Press to Post van: 5 bundles + 13 loose 5 slips",
    "Post van to Kirk porch: 3 bundles + 2 loose 3 slips",
    "Quay Press to Noon ferry: 2 bundles + 1 loose 1 slip",
  ]

  tap_label(tab, high_crofts)
  expect bar(tab) == "Who hands to High Crofts? Tap the new supplier."
  tap_stop(tab, noon_ferry)
  expect bar(tab) == "Noon ferry now hands to High Crofts, for every issue."
  expect tab.texts(css(".changed")) == [
    "Quay Press to Post van: 3 bundles + 16 loose 3 slips",
    "Post van to Kirk porch: 1 bundle + 5 loose 1 slip",
    "Quay Press to Noon ferry: 3 bundles + 18 loose 3 slips",
    "Noon ferry to High Crofts: 1 bundle + 17 loose 2 slips",
  ]

  if each(false, true) {
    tab.resize(390, 800)
    tab.click("5 calls")
  }

  expect tab.is_visible("5 calls to make")
  expect to_call(tab) == ["Quay Press", "Post van", "Kirk porch", "High Crofts", "Noon ferry"]
  expect tab.texts(css("#call-{high_crofts} li")) == [
    "Collect from Noon ferry (Dougie), not Kirk porch (Ishbel) 1 bundle + 17 loose with 2 slips",
  ]
  tab.click("Told High Crofts")
  expect tab.is_visible("4 calls to make")
}
