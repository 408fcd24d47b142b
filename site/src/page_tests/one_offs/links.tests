// A link or a cut is for one issue, or for every issue.
import test_tabs { css, open_tab }
import ../../rules/fixtures { ferry, glen, hill, newcomer, porch, shore, van }
import ../../rules/plan { printer }
import ../helpers/actions {
  act_on, cancel_oldest, click_all, relink, send_away, tap_label, tap_stop,
}
import ../helpers/maps {
  kirk_porch, noon_ferry, open_small_plan, post_van, shop_porch, small_labels, west_sands,
}
import ../helpers/readings { bar, label, labels, one_offs, refusals, tally, to_call, unusual }

with test_tabs

test "stranded copies are linked for one issue, and those links outlast the absence" {
  tab = open_tab("/")
  sample = labels(tab)
  send_away(tab, post_van, none)
  relink(tab, west_sands, shop_porch)
  expect bar(tab) == "Shop porch now hands to West Sands, for No. 49 only."
  expect tally(tab).copies() == (266, 204, 62)
  relink(tab, kirk_porch, noon_ferry)
  expect tally(tab).copies() == (266, 266, 0)
  expect label(tab, noon_ferry) == "Quay Press to Noon ferry: 5 bundles + 3 loose 4 slips"
  tab.click("Next issue")
  for id in [kirk_porch, west_sands] { expect label(tab, id).starts_with("Post van to ") }

  tab.click("Previous issue")
  cancel_oldest(tab)
  expect one_offs(tab)
    == ["West Sands collects from Shop porch.", "Kirk porch collects from Noon ferry."]
  expect label(tab, post_van) == "Quay Press to Post van: 0 bundles + 0 loose no slips"
  for _ in 0..2 { cancel_oldest(tab) }
  expect to_call(tab) == [] and labels(tab) == sample
}

test "Every issue is refused if the usual map would have a loop" {
  tab = open_tab("/")
  sample = labels(tab)
  relink(tab, kirk_porch, printer)
  tab.click("No. 49 only")
  relink(tab, post_van, kirk_porch)
  expect label(tab, kirk_porch).starts_with("Quay Press to Kirk porch: 5 bundles + 13 loose ")
  expect label(tab, post_van).starts_with("Kirk porch to Post van: 2 bundles + 11 loose ")
  before = labels(tab)
  tap_stop(tab, post_van)
  tab.click("Every issue")
  expect tab.is_visible(css(".details"))
  expect refusals(tab) == [
    "That would be a loop: Kirk porch gets its copies through Post van. That's on the usual map, so the link stays for No. 49 only.",
  ]
  expect labels(tab) == before and one_offs(tab).size == 2
  click_all(tab, ["Undo", "Undo"])
  expect labels(tab) == sample and one_offs(tab) == [] and tab.is_disabled("Undo")
}

test "a link or a cut can be switched back and forth within one step of Undo" {
  tab = open_small_plan()
  (target, said) =
    each((css("#stop-{ferry}"), "Ferry now hands to Hill"), ("Nobody", "Nobody hands to Hill now"))
  tap_label(tab, hill)
  tab.click(target)
  moved = labels(tab)
  for _ in 0..2 {
    expect bar(tab).starts_with("{said}, for every issue.") and one_offs(tab) == []
    tab.click("No. 49 only")
    expect bar(tab).starts_with("{said}, for No. 49 only.") and labels(tab) == moved
    tab.click("Next issue")
    expect label(tab, hill).starts_with("Porch to Hill") and not tab.is_visible("Every issue")
    tab.click("Previous issue")
    tab.click("Every issue")
  }

  tab.reload()
  tab.click("Undo")
  expect labels(tab) == small_labels and tab.is_disabled("Undo")
  tab.click("Redo")
  expect labels(tab) == moved and one_offs(tab) == [] and tab.is_disabled("Redo")
}

test "Every issue ends that stop's one-off links, in the chosen issue alone" {
  tab = open_small_plan()
  for (button, offer) in [("Next issue", "No. 50 only"), ("Previous issue", "No. 49 only")] {
    tab.click(button)
    relink(tab, hill, van)
    tab.click(offer)
  }

  for round in [glen, hill] { relink(tab, round, ferry) }
  tab.click("Every issue")
  expect one_offs(tab) == ["Glen collects from Ferry."] and unusual(tab) == ["Glen"]
  tab.click("No. 49 only")
  expect one_offs(tab)
    == ["Hill collects from Van.", "Glen collects from Ferry.", "Hill collects from Ferry."]
  tab.click("Every issue")
  for supplier in ["Van", "Ferry"] {
    tab.click("Next issue")
    expect label(tab, hill).starts_with("{supplier} to Hill")
  }
}

test "the bar says so if a one-off overrides what she has just made usual" {
  tab = open_small_plan()
  send_away(tab, van, ferry)
  relink(tab, porch, printer)
  relink(tab, ferry, porch)
  tab.click("Every issue")
  expect bar(tab)
    == "Porch now hands to Ferry, for every issue. A one-off overrides that in No. 49."
  expect label(tab, ferry).starts_with("Press to Ferry")
}

test "the link that follows Add is usual, even in an issue that has one-offs" {
  tab = open_small_plan()
  send_away(tab, van, ferry)
  click_all(tab, ["Add", "Add to the map", css("#stop-{van}")])
  expect refusals(tab) == ["Van is away for No. 49."]
  tap_stop(tab, ferry)
  expect bar(tab) == "Ferry now hands to Volunteer 1, for every issue." and one_offs(tab).size == 1
  relink(tab, newcomer, printer)
  expect bar(tab) == "Press now hands to Volunteer 1, for No. 49 only."
}

test "a link is judged on the issue's map, where someone who's away can't be linked" {
  tab = open_small_plan()
  send_away(tab, van, ferry)
  before = labels(tab)
  relink(tab, ferry, porch)
  expect refusals(tab) == ["That would be a loop: Porch gets its copies through Ferry."]
  expect tab.texts(css(".offered strong")) == ["Press"]
  tab.click("Cancel")

  act_on(tab, porch, "Hand to someone")
  expect tab.count(css(".offered")) == 0
  tap_stop(tab, van)
  expect refusals(tab) == ["Van is away for No. 49."]
  tap_stop(tab, shore)
  expect refusals(tab) == ["Shore can't have two suppliers, and Ferry already hands to it."]
  expect labels(tab) == before
  tab.click("Move it instead")
  expect one_offs(tab).last() == "Shore collects from Porch."
}

test "choosing the supplier that an issue already has makes no one-off" {
  tab = open_small_plan()
  send_away(tab, van, ferry)
  relink(tab, shore, ferry)
  expect bar(tab) == "Ferry still hands to Shore." and not tab.is_visible("Every issue")
  tab.click("Undo")
  expect labels(tab) == small_labels
}
