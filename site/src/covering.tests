import test_tabs { BrowserTab, css, open_tab }
import ./quay {
  find_cover, kirk_porch, label, noon_ferry, open_small_plan, pier_bike, post_van, shop_porch,
  tally, tap_label,
}
import ./rules/chain { StopId }
import ./rules/fixtures { ferry, porch, van }

with test_tabs

test "the bar says that the pier bike now has to cross the water" {
  expect find_cover(open_tab("/"), noon_ferry, pier_bike)
    == "Noon ferry is off the map for good, and Pier bike is covering. Pier bike collects from Quay Press now."
}

fn cut(tab: BrowserTab, id: StopId) {
  tap_label(tab, id)
  tab.click("Nobody")
}

test "a cover with no supplier collects where a stranded carrier did" {
  tab = open_tab("/")
  for id in [post_van, shop_porch] { cut(tab, id) }
  expect find_cover(tab, kirk_porch, shop_porch).ends_with("Shop porch collects from Post van now.")
  expect label(tab, shop_porch) == "Stranded, Post van to Shop porch: 8 bundles + 14 loose 8 slips"
  expect tab.texts(css(".loose-end")) == ["Post van: 225 stranded Tap to link"]
  expect tally(tab).starts_with("266 41 225 ")
}

fn supplier_on_arrow(tab: BrowserTab, id: StopId) -> Text? {
  (from, to) = tab.texts(css("#label-{id} .sr-only"))[0].replace("Stranded, ", "").cut_text(" to ")
  if to is none { none } else { from }
}

test "the bar names a cover's supplier just when it's a new one" {
  set_time_limit(120s)
  (absent, cover) = (each(van, porch, ferry), each(van, porch, ferry))
  if absent == cover { return }
  tab = open_small_plan()
  for id in [van, porch, ferry] {
    if each(false, true) { cut(tab, id) }
  }

  before = supplier_on_arrow(tab, cover)
  said = find_cover(tab, absent, cover)
  if supplier_on_arrow(tab, cover) is some(now) and now != before {
    expect said.ends_with(" collects from {now} now.")
  } else {
    expect said.ends_with(" is covering.")
  }
}
