import test_tabs { css }
import ./quay { act_on, change_person, edit_details, open_small_plan, relink, tap_stop, to_call }
import ./rules/fixtures { ferry, glen, porch, van }

with test_tabs

test "a move lists and flags just those whose handover changed" {
  tab = open_small_plan()
  expect tab.is_visible("No calls to make")
  relink(tab, glen, van)
  expect tab.is_visible("3 calls to make") and to_call(tab) == ["Van", "Porch", "Glen"]
  expect tab.texts(css(".shape:has(.flag) strong")) == ["Van", "Porch", "Glen"]
  expect tab.texts(css(".label.changed .sr-only")) == ["Van to Porch:", "Van to Glen:"]
  expect tab.texts(css("#call-{glen} li")) == ["Collect from Van (Vera), not Porch 18 loose"]
  expect tab.texts(css("#call-{porch} b")) == ["1 bundle + 5 loose with 3 slips"]
  expect tab.texts(css("#call-{porch} small")) == ["was 2 bundles + 3 loose with 3 slips"]
  expect tab.attribute("Ring Van", "href") == "tel:07700900001" and not tab.is_visible("Ring Glen")
  expect tab.attribute("Text Van", "href") is some(link) and link.contains("Glen%3A%2018%20loose")

  relink(tab, glen, porch)
  expect to_call(tab) == [] and tab.count(css(".flag, .changed")) == 0
}

test "an arrow stays marked until both ends are told, even after a reload" {
  tab = open_small_plan()
  relink(tab, glen, van)
  (first, second) = each(("Van", "Glen"), ("Glen", "Van"))
  tab.click("Told {first}")
  tab.reload()
  expect tab.count(css("#label-{glen}.changed")) == 1
  tab.click("Told {second}")
  expect tab.count(css("#label-{glen}.changed")) == 0 and to_call(tab) == ["Porch"]
}

test "Undo can't unsay a call, so whoever was told needs another" {
  tab = open_small_plan()
  relink(tab, glen, van)
  tab.click("Told Glen")
  tab.click("Undo")
  expect tab.texts(css(".call li")) == ["Collect from Porch, not Van (Vera) 18 loose"]
}

test "a driver who's replaced is called too, and so is the new one if that's undone" {
  tab = open_small_plan()
  act_on(tab, van, "Edit details")
  tab.type("Who to ring", "Walt")
  tab.click("New person")
  tab.type("Phone", "07700 900002")
  tab.click("Save")
  tab.click("Close")
  (vera, walt) = ("Vera · 07700 900001", "Walt · 07700 900002")
  expect tab.texts(css("#call-{van} header p")) == [walt, vera]
    and tab.is_visible("5 calls to make")
  expect tab.texts(css("#call-{van} ul")).last()
    == "You're not needed for Van, since Walt is taking over"
  expect tab.attribute("Ring Van", "href") == "tel:07700900002"
  expect tab.attribute("Ring Vera", "href") == "tel:07700900001"
  expect tab.attribute("Text Vera", "href") is some(link)
    and link.starts_with("sms:07700900001")
    and link.contains("taking%20over")

  tab.click("Told Van")
  expect tab.is_visible("3 calls to make")
  tab.click("Undo")
  expect tab.texts(css(".call header p")) == [vera, walt]
}

test "a removed carrier is rung on the number that she corrected" {
  tab = open_small_plan()
  edit_details(tab, van, "Phone", "07700 900999")
  act_on(tab, van, "Remove from the map")
  expect tab.attribute("Ring Van", "href") == "tel:07700900999"
}

table Exit | button: Str {
  removed  | "Remove from the map"
  covered  | "Dropped out? Find cover"
  replaced | "Edit details"
}

test "however someone leaves, their call has the number that the map last had" {
  set_time_limit(120s)
  tab = open_small_plan()
  relink(tab, glen, van)
  if each(false, true) { tab.click("Told Van") }
  for phone in ["07700 900998", "07700 900999"] { edit_details(tab, van, "Phone", phone) }
  if each(false, true) { tab.click("Undo") }

  tap_stop(tab, van)
  details = tab.texts(css(".details a"))[0]
  exit = Exit.all[each(0..Exit.all.size)]
  tab.click(exit.button)
  match exit {
    :removed => {}
    :covered => tap_stop(tab, ferry)
    :replaced => {
      tab.type("Who to ring", "Walt")
      tab.click("New person")
      tab.type("Phone", "07700 900002")
      tab.click("Save")
    }
  }

  tab.reload()
  expect tab.texts(css("#call-{van} header p")).last() == details
}

test "someone who's taken off by Undo keeps the number that she corrected" {
  tab = open_small_plan()
  change_person(tab, van, "Walt", "New person")
  edit_details(tab, van, "Phone", "07700 900002")
  tab.click("Told Van")
  for _ in 0..2 { tab.click("Undo") }
  expect tab.attribute("Ring Walt", "href") == "tel:07700900002"
}

test "a call that's ticked off by mistake can be put back" {
  tab = open_small_plan()
  relink(tab, glen, van)
  tab.click("Told Porch")
  expect to_call(tab) == ["Van", "Glen"]
  tab.click("Put back")
  expect to_call(tab) == ["Van", "Porch", "Glen"] and not tab.is_visible("Put back")
}

test "a new bundle size makes no calls, and those that are due take the issue's counts" {
  tab = open_small_plan()
  tab.click("Settings")
  tab.click("Bundles of 12")
  expect to_call(tab) == []
  tab.click("Next issue")
  relink(tab, glen, van)
  expect tab.texts(css("#call-{glen} li"))
    == ["Collect from Van (Vera), not Porch 1 bundle + 10 loose was 1 bundle + 6 loose"]
}

test "on a phone the calls are in a sheet" {
  tab = open_small_plan(width: 390)
  relink(tab, glen, van)
  tab.click("3 calls")
  tab.click("Told Van")
  tab.click("Close")
  expect tab.is_visible("2 calls") and to_call(tab) == []
}
