import test_tabs { BrowserTab, css, open_tab }
import ./quay { act_on, noon_ferry, open_small_plan, pier_bike, tap_label, tap_stop }
import ./rules/chain { StopId }
import ./rules/fixtures { ferry, porch, van }

with test_tabs

// Returns what the bottom bar then says.
fn find_cover(tab: BrowserTab, absent: StopId, cover: StopId) -> Text {
  act_on(tab, absent, "Dropped out? Find cover")
  tap_stop(tab, cover)
  tab.texts(css(".prompt"))[0]
}

test "the bar says that the pier bike now has to cross the water" {
  expect find_cover(open_tab("/"), noon_ferry, pier_bike)
    == "Noon ferry is off the map, and Pier bike is covering. Pier bike collects from Quay Press now."
}

fn cut(tab: BrowserTab, id: StopId) {
  tap_label(tab, id)
  tab.click("Nobody")
}

fn supplier_on_arrow(tab: BrowserTab, id: StopId) -> Text? {
  (from, to) = tab.texts(css("#label-{id} .sr-only"))[0].replace("Stranded, ", "").cut_text(" to ")
  if to is none { none } else { from }
}

test "the bar names a cover's supplier just when it's a new one" {
  set_time_limit(120s)
  (absent, cover) = (each(van, porch, ferry), each(van, porch, ferry))
  if absent == cover { return }
  tab = open_small_plan()
  for id in [van, porch, ferry] {
    if each(false, true) { cut(tab, id) }
  }

  before = supplier_on_arrow(tab, cover)
  said = find_cover(tab, absent, cover)
  if supplier_on_arrow(tab, cover) is some(now) and now != before {
    expect said.ends_with(" collects from {now} now.")
  } else {
    expect said.ends_with(" is covering.")
  }
}
