// Adding a stop, and the form for a stop's details.
import test_tabs { css, open_tab }
import ../../rules/fixtures { ferry, hill, newcomer, van }
import ../helpers/actions { act_on, click_all, relink, tap_stop }
import ../helpers/maps { island_newcomer, open_small_plan, post_van, small_labels }
import ../helpers/readings { label, labels, to_call }

with test_tabs

test "a new carrier is linked by the next tap, and can then take over a round" {
  tab = open_small_plan(width: each(390, 1440))
  tab.click("Add")
  tab.click(css(".kinds button", text: "Van"))
  tab.type("Name on the map", " Fish van ")
  tab.type("Who to ring", "Bo")
  tab.click("Add to the map")
  expect tab.is_visible("Who hands to Fish van? Tap the new supplier.")
  tap_stop(tab, ferry)
  relink(tab, hill, newcomer)
  expect label(tab, newcomer) == "Ferry to Fish van: 1 bundle + 5 loose 3 slips"
}

test "two taps add a carrier, who gets a name of their own" {
  tab = open_small_plan()
  for _ in 0..2 {
    tab.click("Add")
    tab.click("Add to the map")
    tab.click("Cancel")
  }

  expect labels(tab)[..2] == ["Volunteer 1: Spare Tap to link", "Volunteer 2: Spare Tap to link"]
}

test "a round that's added with nothing typed has no copies, no phone number and no readers" {
  tab = open_tab("/")
  click_all(tab, ["Add", css(".kinds button", text: "Round"), "Add to the map"])
  tap_stop(tab, post_van)
  expect label(tab, island_newcomer) == "Post van to Round 1: 0 bundles + 0 loose no slips"
  expect to_call(tab) == ["Post van", "Round 1"]
  expect tab.texts(css("#call-{island_newcomer} header p")) == ["no phone number"]
  expect tab.texts(css("#call-{island_newcomer} footer > *")) == ["Told"]
  act_on(tab, island_newcomer, "See the subscribers")
  expect tab.is_visible("Nobody on this round subscribes yet.")
}

test "a carrier with no links is spare, but a round with none is stranded" {
  tab = open_small_plan()
  click_all(tab, ["Add", "Add to the map", "Cancel"])
  expect tab.count(css(".band, .loose-end")) == 0 and to_call(tab) == []
  tap_stop(tab, newcomer)
  expect tab.is_visible("Spare, with nothing to collect or hand on.")
  expect tab.count(css(".cut-off")) == 0

  relink(tab, hill, newcomer)
  expect label(tab, newcomer) == "Volunteer 1: 25 stranded Tap to link"
  click_all(tab, ["Add", css(".kinds button", text: "Round"), "Add to the map"])
  expect label(tab, newcomer + 1) == "Round 1: 0 stranded Tap to link"
}

test "a name that's in use is refused, and a form that's canceled changes nothing" {
  tab = open_small_plan()
  tab.click("Add")
  tab.type("Name on the map", "ferry ")
  tab.press("enter")
  expect tab.is_visible("That name is already on the map.")
  tab.click("Cancel")
  expect labels(tab) == small_labels and tab.is_disabled("Undo")
  tab.click("Add")
  expect tab.value("Name on the map") == ""
}

test "a name that only looks like one that's in use is refused too" {
  tab = open_tab("/")
  tab.click("Add")
  for name in ["Post  van", "Post van\u{a0}", "\u{3000}Post van", "Post van \u{200b}"] {
    tab.type("Name on the map", name)
    expect tab.is_disabled("Add to the map")
  }
}

test "a name that can't be seen counts as none" {
  tab = open_small_plan()
  unseen = each("\u{a0}", "\u{200b}")
  tab.click("Add")
  for field in ["Name on the map", "Who to ring"] { tab.type(field, unseen) }
  tab.click("Add to the map")
  tab.click("Cancel")
  expect tab.texts(css("#stop-{newcomer}")) == ["Volunteer 1 Volunteer"]

  act_on(tab, hill, "See the subscribers")
  tab.click("New subscriber")
  tab.type("Reader's name", unseen)
  expect tab.is_disabled("Save")
}

test "a new driver needs calls, and turning the screen doesn't lose the form" {
  tab = open_small_plan()
  act_on(tab, van, "Edit details")
  expect tab.texts(css(".kinds button")) == ["Van", "Ferry", "Porch", "Volunteer"]
  tab.type("Who to ring", "Walt")
  tab.click("New person")
  tab.resize(800, 1200)
  tab.resize(1440, 900)
  tab.click("Save")
  expect tab.is_visible("Walt · 07700 900001")
  tab.click("Close")
  expect to_call(tab) == ["Press", "Van", "Porch", "Shore"]
}
