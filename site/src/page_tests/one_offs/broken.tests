// What a later change does to the one-offs, and how it may break one.
import test_tabs { css, open_tab }
import ../../rules/fixtures { ferry, glen, hill, newcomer, porch, van }
import ../../rules/plan { printer }
import ../helpers/actions {
  act_on, cancel_oldest, click_all, find_cover, relink, send_away, tap_stop,
}
import ../helpers/maps { kirk_porch, noon_ferry, open_small_plan, post_van, shop_porch, the_light }
import ../helpers/readings { bar, label, one_offs, refusals, tally }

with test_tabs

test "a usual link is accepted though it makes a later one-off a loop" {
  tab = open_tab("/")
  tab.click("Next issue")
  relink(tab, shop_porch, kirk_porch)
  click_all(tab, ["No. 50 only", "Previous issue"])
  relink(tab, post_van, shop_porch)
  expect bar(tab)
    == "Shop porch now hands to Post van, for every issue. That breaks a one-off in No. 50."
  tab.click("Next issue")
  expect one_offs(tab) == [
    "Shop porch collects from Kirk porch. Broken: that would be a loop, so it counts as Nobody.",
  ]
  expect label(tab, shop_porch) == "Shop porch: 222 stranded Tap to link"
  tab.click("Undo")
  expect tally(tab).stranded == 0 and tab.count(css(".broken")) == 0
  expect bar(tab) == "The last change is undone."
  tab.click("Redo")
  expect bar(tab) == "The change is made again. That breaks a one-off in No. 50."
}

test "a planned absence follows the usual map, and whoever takes over from its cover" {
  tab = open_tab("/")
  tab.click("Next issue")
  send_away(tab, post_van, shop_porch)
  tab.click("Previous issue")
  relink(tab, the_light, post_van)
  tab.click("Next issue")
  expect label(tab, the_light).starts_with("Shop porch to ")
  expect label(tab, shop_porch) == "Quay Press to Shop porch: 11 bundles + 11 loose 12 slips"

  tab.click("Previous issue")
  expect find_cover(tab, shop_porch, noon_ferry)
    == "Shop porch is off the map for good, and Noon ferry is covering."
  tab.click("Next issue")
  expect tally(tab).copies() == (263, 263, 0)
  expect label(tab, noon_ferry).starts_with("Quay Press to Noon ferry: 13 bundles + 3 loose ")

  click_all(tab, ["Undo", "Previous issue"])
  act_on(tab, shop_porch, "Remove from the map")
  expect bar(tab)
    == "Shop porch is off the map for good. That leaves 112 copies stranded. That breaks a one-off in No. 50."
  tab.click("Next issue")
  expect tally(tab).stranded == 231
    and one_offs(tab) == [
      "Post van is away, and a former carrier covers. Broken: they're off the map, so it counts as Nobody.",
    ]
}

test "a carrier who goes for good takes their own absences and one-off supply with them" {
  tab = open_small_plan()
  relink(tab, van, ferry)
  tab.click("No. 49 only")
  relink(tab, glen, ferry)
  send_away(tab, van, none, until: "No. 50 · February 2027")
  tap_stop(tab, van)
  expect tab.texts(css(".for-good p")) == ["For good, in every issue"]
  tab.click("Close")
  if each(false, true) {
    act_on(tab, van, "Remove from the map")
  } else {
    _ = find_cover(tab, van, printer)
  }

  expect one_offs(tab) == ["Glen collects from Ferry."] and not bar(tab).contains("breaks")
  tab.click("Next issue")
  expect one_offs(tab) == []
  tab.click("Undo")
  expect one_offs(tab) == ["Van is away, and nobody covers."]
}

test "someone who's away in the chosen issue can't be chosen as cover for good" {
  tab = open_small_plan()
  send_away(tab, ferry, none)
  expect find_cover(tab, van, ferry)
    == "Van is dropping out for good. Tap whoever takes on its handovers."
  expect refusals(tab) == ["Ferry is away for No. 49."]
  expect tab.texts(css(".offered strong")) == ["Press", "Porch"]
}

test "taking over a cover's place breaks a one-off if the new cover is away there" {
  tab = open_small_plan()
  tab.click("Next issue")
  send_away(tab, ferry, printer)
  send_away(tab, porch, van)
  tab.click("Previous issue")
  (cover, listed, copies) = each(
    (ferry, "Porch is away, and Ferry covers. Broken: Ferry is away, so it counts as Nobody.", 44),
    (
      porch,
      "Porch is away, and Porch covers. Broken: that's the same stop, so it counts as Nobody.",
      63,
    ),
  )
  expect find_cover(tab, van, cover).ends_with(" That breaks a one-off in No. 50.")
  tab.click("Next issue")
  expect one_offs(tab)[1] == listed and tally(tab).stranded == copies
}

test "the bar names neither an earlier issue nor a one-off that was broken already" {
  tab = open_small_plan()
  send_away(tab, porch, ferry, until: "No. 50 · February 2027")
  click_all(tab, ["Next issue", "Next issue"])
  act_on(tab, ferry, "Remove from the map")
  expect bar(tab) == "Ferry is off the map for good."
  tab.click("Previous issue")
  relink(tab, hill, van)
  expect bar(tab) == "Van now hands to Hill, for No. 50 only." and tab.count(css(".broken")) == 1
}

test "cancelling one one-off can break another" {
  tab = open_small_plan()
  relink(tab, porch, printer)
  tab.click("No. 49 only")
  relink(tab, van, porch)
  cancel_oldest(tab)
  expect bar(tab)
    == "Porch's one-off link is cancelled for No. 49. That leaves 63 copies stranded. That breaks a one-off in No. 49."
}

test "a looped link is still said to be a loop once its supplier has gone away" {
  tab = open_tab("/")
  relink(tab, kirk_porch, printer)
  tab.click("No. 49 only")
  relink(tab, post_van, kirk_porch)
  cancel_oldest(tab)
  looped =
    "Post van collects from Kirk porch. Broken: that would be a loop, so it counts as Nobody."
  expect one_offs(tab) == [looped]
  send_away(tab, kirk_porch, shop_porch)
  expect one_offs(tab) == [looped, "Kirk porch is away, and Shop porch covers."]
  expect label(tab, shop_porch) == "Quay Press to Shop porch: 8 bundles + 14 loose 8 slips"
  expect tally(tab).stranded == 51
}

test "the bar names a cover's new supplier on both maps, where they differ" {
  tab = open_small_plan()
  send_away(tab, van, ferry)
  click_all(tab, ["Add", "Add to the map", "Cancel"])
  expect find_cover(tab, porch, newcomer)
    == "Porch is off the map for good, and Volunteer 1 is covering. Volunteer 1 usually collects from Van now. Volunteer 1 collects from Ferry in No. 49."
}
