// A stop leaves for good, by Remove or by Find cover.
import test_tabs { BrowserTab, css, open_tab }
import ../../rules/chain { StopId }
import ../../rules/fixtures { ferry, hill, porch, shore, van }
import ../../rules/plan { printer }
import ../helpers/actions { act_on, cut, find_cover, relink, tap_stop }
import ../helpers/maps {
  kirk_porch, noon_ferry, open_small_plan, pier_bike, post_van, shop_porch, small_labels,
}
import ../helpers/readings { Tally, label, labels, refusals, tally }

with test_tabs

test "a removed carrier's copies are marked as stranded until they're linked again" {
  tab = open_small_plan(width: each(390, 1440))
  act_on(tab, van, "Remove from the map")
  expect tab.is_visible("Van is off the map for good. That leaves 63 copies stranded.")
  expect tally(tab) == Tally(70, 7, 63, 4) and tab.is_visible("Stranded: no path from the printer")
  expect tab.count(css(".dry")) == 2 and tab.count(css(".tally .alarm")) == 1
  expect labels(tab) == [
    "Porch: 43 stranded Tap to link",
    "Stranded, Porch to Hill: 1 bundle + 5 loose 3 slips",
    "Stranded, Porch to Glen: 0 bundles + 18 loose no slips",
    "Shore: 20 stranded Tap to link",
    "Press to Ferry: 0 bundles + 7 loose no slips",
    "Ferry to Islet: 0 bundles + 7 loose no slips",
  ]

  relink(tab, porch, ferry)
  expect tally(tab) == Tally(70, 50, 20, 4)
  relink(tab, shore, printer)
  expect tally(tab) == Tally(70, 70, 0, 4) and tab.count(css(".band, .dry, .alarm")) == 0
}

test "the count of stranded copies in the bottom bar follows the issue" {
  tab = open_small_plan()
  act_on(tab, van, "Remove from the map")
  tab.click("Previous issue")
  expect tab.texts(css(".prompt"))
    == ["Van is off the map for good. That leaves 45 copies stranded."]
}

test "neither the printer nor a round with subscribers can be removed" {
  tab = open_small_plan()
  act_on(tab, hill, "Remove from the map")
  expect refusals(tab) == ["Hill has subscribers. Move them to another round first."]
  expect labels(tab) == small_labels
  tap_stop(tab, printer)
  expect tab.is_visible("70 copies to send out") and not tab.is_visible("Remove from the map")
}

test "a cover takes on all of a carrier's handovers, as one step of Undo" {
  tab = open_small_plan(width: each(390, 1440))
  act_on(tab, van, "Dropped out? Find cover")
  expect tab.texts(css(".offered strong")) == ["Press", "Porch", "Ferry"]
  tap_stop(tab, van)
  expect refusals(tab) == ["Van is the one that's dropping out."] and labels(tab) == small_labels
  tap_stop(tab, ferry)
  expect tab.is_visible("Van is off the map for good, and Ferry is covering.")
  expect label(tab, ferry) == "Press to Ferry: 3 bundles + 10 loose 4 slips"
  tab.click("Undo")
  expect labels(tab) == small_labels
}

test "the bar says that the pier bike now has to cross the water" {
  expect find_cover(open_tab("/"), noon_ferry, pier_bike)
    == "Noon ferry is off the map for good, and Pier bike is covering. Pier bike collects from Quay Press now."
}

test "a cover with no supplier collects where a stranded carrier did" {
  tab = open_tab("/")
  for id in [post_van, shop_porch] { cut(tab, id) }
  expect find_cover(tab, kirk_porch, shop_porch).ends_with("Shop porch collects from Post van now.")
  expect label(tab, shop_porch) == "Stranded, Post van to Shop porch: 8 bundles + 14 loose 8 slips"
  expect tab.texts(css(".loose-end")) == ["Post van: 225 stranded Tap to link"]
  expect tally(tab).copies() == (266, 41, 225)
}

fn supplier_on_arrow(tab: BrowserTab, id: StopId) -> Text? {
  (from, to) = tab.texts(css("#label-{id} .sr-only"))[0].replace("Stranded, ", "").cut_text(" to ")
  if to is none { none } else { from }
}

test "the bar names a cover's supplier just when it's a new one" {
  set_time_limit(120s)
  (leaving, cover) = (each(van, porch, ferry), each(van, porch, ferry))
  if leaving == cover { return }
  tab = open_small_plan()
  for id in [van, porch, ferry] {
    if each(false, true) { cut(tab, id) }
  }

  before = supplier_on_arrow(tab, cover)
  said = find_cover(tab, leaving, cover)
  if supplier_on_arrow(tab, cover) is some(now) and now != before {
    expect said.ends_with(" collects from {now} now.")
  } else {
    expect said.ends_with(" is covering.")
  }
}
