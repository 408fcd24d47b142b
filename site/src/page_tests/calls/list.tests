// Which stops are listed for a call in each issue, and ticking them off.
import test_tabs { css, open_tab }
import ../../rules/fixtures { ferry, glen, porch, van }
import ../helpers/actions { click_all, relink, tap_stop, tell_everyone }
import ../helpers/maps {
  high_crofts, little_orra, mill_glen, noon_ferry, open_small_plan, shop_porch, west_sands,
}
import ../helpers/readings { label, to_call }

with test_tabs

test "a move lists and flags just those whose handover changed" {
  tab = open_small_plan()
  expect tab.is_visible("No calls to make")
  relink(tab, glen, van)
  expect tab.is_visible("3 calls to make") and to_call(tab) == ["Van", "Porch", "Glen"]
  expect tab.texts(css(".shape:has(.flag) strong")) == ["Van", "Porch", "Glen"]
  expect tab.texts(css(".label.changed .sr-only")) == ["Van to Porch:", "Van to Glen:"]
  expect tab.texts(css("#call-{glen} li")) == ["Collect from Van (Vera), not Porch 18 loose"]
  expect tab.texts(css("#call-{porch} b")) == ["1 bundle + 5 loose with 3 slips"]
  expect tab.texts(css("#call-{porch} small")) == ["was 2 bundles + 3 loose with 3 slips"]
  expect tab.attribute("Ring Van", "href") == "tel:07700900001" and not tab.is_visible("Ring Glen")
  expect tab.attribute("Text Van", "href") is some(link) and link.contains("Glen%3A%2018%20loose")

  relink(tab, glen, porch)
  expect to_call(tab) == [] and tab.count(css(".flag, .changed")) == 0
}

test "an arrow stays marked until both ends are told, even after a reload" {
  tab = open_small_plan()
  relink(tab, glen, van)
  (first, second) = each(("Van", "Glen"), ("Glen", "Van"))
  tab.click("Told {first}")
  tab.reload()
  expect tab.count(css("#label-{glen}.changed")) == 1
  tab.click("Told {second}")
  expect tab.count(css("#label-{glen}.changed")) == 0 and to_call(tab) == ["Porch"]
}

test "Undo can't unsay a call, so whoever was told needs another" {
  tab = open_small_plan()
  relink(tab, glen, van)
  tab.click("Told Glen")
  tab.click("Undo")
  expect tab.texts(css(".call li")) == ["Collect from Porch, not Van (Vera) 18 loose"]
}

test "a call that's ticked off by mistake can be put back" {
  tab = open_small_plan()
  relink(tab, glen, van)
  tab.click("Told Porch")
  expect to_call(tab) == ["Van", "Glen"]
  tab.click("Put back")
  expect to_call(tab) == ["Van", "Porch", "Glen"] and not tab.is_visible("Put back")
}

test "Put back outlasts a new bundle size, but not a change to the map, even one that's undone" {
  tab = open_tab("/")
  relink(tab, high_crofts, noon_ferry)
  click_all(tab, ["Told High Crofts", "Settings", "Bundles of 50"])
  expect label(tab, noon_ferry) == "Quay Press to Noon ferry: 1 bundle + 28 loose 3 slips"
  expect tab.is_visible("Put back")
  relink(tab, mill_glen, noon_ferry)
  expect not tab.is_visible("Put back")
  tab.click("Undo")
  expect not tab.is_visible("Put back")
  expect to_call(tab) == ["Quay Press", "Post van", "Kirk porch", "Noon ferry"]
}

test "a new bundle size makes no calls, and those that are due take the issue's counts" {
  tab = open_small_plan()
  tab.click("Settings")
  tab.click("Bundles of 12")
  expect to_call(tab) == []
  tab.click("Next issue")
  relink(tab, glen, van)
  expect tab.texts(css("#call-{glen} li"))
    == ["Collect from Van (Vera), not Porch 1 bundle + 10 loose was 1 bundle + 6 loose"]
}

test "on a phone the calls are in a sheet" {
  tab = open_small_plan(width: 390)
  relink(tab, glen, van)
  tab.click("3 calls")
  tab.click("Told Van")
  tab.click("Close")
  expect tab.is_visible("2 calls") and to_call(tab) == []
}

test "a carrier who's added after an Undo isn't taken for the one who was called" {
  tab = open_small_plan()
  for _ in 0..2 {
    tab.click("Add")
    tab.click("Add to the map")
    tap_stop(tab, ferry)
    tab.click(css(".call:has(b):not(#call-{ferry}) button"))
    tab.click("Undo")
    tab.click("Undo")
  }

  expect to_call(tab) == ["Volunteer 1", "Volunteer 1"]
}

test "a new issue lists everyone whose count differs from the last that they heard" {
  tab = open_tab("/")
  tab.click("Next issue")
  expect tab.is_visible("12 calls to make") and not to_call(tab).has("Little Orra")
  expect tab.count(css(".changed")) == 11 and tab.count(css("#label-{little_orra}.changed")) == 0
  amounts = css("#call-{west_sands} b, #call-{west_sands} small")
  expect tab.texts(amounts)
    == ["2 bundles + 10 loose with 2 slips", "was 2 bundles + 11 loose with 2 slips"]
  tab.click("Previous issue")
  expect to_call(tab) == []

  tab.click("Next issue")
  tell_everyone(tab)
  for button in ["Previous issue", "Next issue"] {
    tab.click(button)
    expect to_call(tab) == [] and tab.count(css(".flag, .changed")) == 0
  }

  tab.click("Next issue")
  expect tab.texts(amounts)
    == ["2 bundles + 10 loose with 3 slips", "was 2 bundles + 10 loose with 2 slips"]
}

test "a tick is put back in its own issue, which then follows the earlier one again" {
  tab = open_tab("/")
  relink(tab, little_orra, shop_porch)
  tab.click("Next issue")
  tab.click("Told Little Orra")
  tab.click("Previous issue")
  expect not tab.is_visible("Put back")
  tab.click("Next issue")
  tab.click("Put back")
  expect to_call(tab).has("Little Orra")

  click_all(tab, ["Previous issue", "Told Little Orra", "Next issue"])
  expect not to_call(tab).has("Little Orra")
}

test "a call about one issue doesn't clear an earlier one" {
  tab = open_tab("/")
  relink(tab, west_sands, shop_porch)
  tab.click("Next issue")
  tab.click("Told West Sands")
  tab.click("Previous issue")
  expect to_call(tab) == ["Quay Press", "Post van", "West Sands", "Shop porch"]
  expect tab.texts(css("#call-{west_sands} li"))
    == ["Collect from Shop porch (Nadia), not Post van (Morag) 2 bundles + 11 loose with 2 slips"]
}
