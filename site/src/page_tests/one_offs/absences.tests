// A carrier is away for some issues.
import test_tabs { css, open_tab }
import ../../rules/fixtures { van }
import ../helpers/actions {
  act_on, cancel_oldest, choose_issue, click_all, send_away, tap_stop, tell_everyone,
}
import ../helpers/maps {
  high_crofts, island_newcomer, kirk_porch, noon_ferry, open_small_plan, pier_bike, post_van,
  shop_porch,
}
import ../helpers/readings { bar, label, labels, one_offs, refusals, tally, to_call, unusual }

with test_tabs

test "a cover takes on the van for one issue, and the return to usual makes calls" {
  tab = open_tab("/")
  send_away(tab, post_van, shop_porch)
  expect bar(tab) == "Post van is away for No. 49, and Shop porch is covering."
  expect label(tab, shop_porch) == "Quay Press to Shop porch: 11 bundles + 5 loose 10 slips"
  expect label(tab, post_van) == "Post van: Away" and tally(tab).copies() == (266, 266, 0)
  expect tab.count(css(".band, .dry, .loose-end, #arrow-{post_van}")) == 0
  expect unusual(tab) == ["Kirk porch", "West Sands"]
  expect one_offs(tab) == ["Post van is away, and Shop porch covers."]
  expect to_call(tab) == ["Quay Press", "Post van", "Kirk porch", "West Sands", "Shop porch"]
  expect tab.texts(css("#call-{post_van} li")) == ["You're not needed for No. 49"]
  tell_everyone(tab)
  expect to_call(tab) == [] and tab.count(css(".changed")) == 0

  tab.click("Next issue")
  expect tab.count(css(".unusual, .one-offs")) == 0
  expect tab.texts(css("#call-{post_van} li"))
    .has("Collect from Quay Press (Alec) 5 bundles + 10 loose with 4 slips")
  expect tab.texts(css("#call-{kirk_porch} li"))[0]
    .starts_with("Collect from Post van (Morag), not Shop porch (Nadia) ")
  click_all(tab, ["Previous issue", "Previous issue"])
  expect label(tab, post_van) == "Quay Press to Post van: 5 bundles + 14 loose 5 slips"
}

test "an absence of three issues is one step of Undo, and outlasts a reload" {
  tab = open_tab("/")
  send_away(tab, noon_ferry, pier_bike, until: "No. 51 · March 2027")
  expect bar(tab)
    == "Noon ferry is away for Nos. 49 to 51, and Pier bike is covering. Pier bike collects from Quay Press in No. 49."
  for button in ["Undo", "Redo"] {
    tab.reload()
    tab.click(button)
    for issue in 49..=52 {
      supplier = if button == "Redo" and issue <= 51 { "Quay Press" } else { "Noon ferry" }
      expect label(tab, pier_bike).starts_with("{supplier} to Pier bike: ")
      if issue == 51 {
        expect label(tab, pier_bike).contains(": 1 bundle + 19 loose ")
      }

      tab.click("Next issue")
    }

    choose_issue(tab, 49)
  }
}

test "an absence is cancelled for one issue alone, and the others still block a cover" {
  tab = open_tab("/")
  send_away(tab, noon_ferry, pier_bike, until: "No. 51 · March 2027")
  tab.click("Next issue")
  tab.click("Cancel: Noon ferry is away, and Pier bike covers.")
  expect bar(tab) == "Noon ferry's absence is cancelled for No. 50."
  send_away(tab, shop_porch, noon_ferry, until: "No. 52 · April 2027")
  expect refusals(tab) == ["Noon ferry is away for No. 51."] and one_offs(tab) == []
  for issue in ["No. 49 · January 2027", "No. 51 · March 2027"] {
    tab.type("Issue", issue)
    expect one_offs(tab) == ["Noon ferry is away, and Pier bike covers."]
  }
}

test "a cover can be away too, and the first absence can then be cancelled" {
  tab = open_tab("/")
  send_away(tab, post_van, shop_porch)
  send_away(tab, shop_porch, noon_ferry)
  expect label(tab, noon_ferry) == "Quay Press to Noon ferry: 13 bundles + 6 loose 11 slips"
  expect tally(tab).copies() == (266, 266, 0)
    and one_offs(tab)
      == ["Post van is away, and Shop porch covers.", "Shop porch is away, and Noon ferry covers."]
  cancel_oldest(tab)
  expect label(tab, post_van).starts_with("Quay Press to Post van: 5 bundles + 13 loose ")
  expect label(tab, noon_ferry) == "Quay Press to Noon ferry: 7 bundles + 13 loose 6 slips"
}

test "a spare van covers for one issue, and then hears that it isn't needed" {
  tab = open_tab("/")
  red_car = island_newcomer
  click_all(tab, ["Add", css(".kinds button", text: "Van")])
  tab.type("Name on the map", "Red car")
  tab.type("Who to ring", "Walt")
  click_all(tab, ["Add to the map", "Cancel"])
  expect label(tab, red_car) == "Red car: Spare Tap to link"
  expect tab.count(css(".band")) == 0 and to_call(tab) == []

  send_away(tab, post_van, red_car)
  expect label(tab, red_car) == "Quay Press to Red car: 5 bundles + 13 loose 5 slips"
  tell_everyone(tab)
  tab.click("Next issue")
  expect label(tab, red_car) == "Red car: Spare Tap to link"
  expect tab.texts(css("#call-{red_car} li")) == ["You're not needed for No. 50"]
}

test "with Nobody the copies are stranded, but the carrier isn't" {
  tab = open_tab("/")
  send_away(tab, post_van, none)
  expect bar(tab) == "Post van is away for No. 49, with no cover. That leaves 113 copies stranded."
  expect tally(tab).copies() == (266, 153, 113) and tab.count(css(".loose-end")) == 2
  tap_stop(tab, post_van)
  expect tab.texts(css(".details .idle"))
    == ["Away for No. 49, with nothing to collect or hand on."]
  expect tab.texts(css(".actions button"))
    == ["Edit details", "Dropped out? Find cover", "Remove from the map"]
}

test "someone who's away in any of the issues can't cover" {
  tab = open_tab("/")
  tab.click("Next issue")
  send_away(tab, noon_ferry, none)
  tab.click("Previous issue")
  before = labels(tab)
  send_away(tab, shop_porch, noon_ferry, until: "No. 52 · April 2027")
  expect refusals(tab) == ["Noon ferry is away for No. 50."] and labels(tab) == before
  expect tab.texts(css(".offered strong")) == ["Quay Press", "Post van", "Kirk porch", "Pier bike"]
}

test "the last issue is the chosen one at first, and twelve are offered" {
  tab = open_small_plan()
  tap_stop(tab, van)
  tab.type("Last issue away", "No. 60 · December 2027")
  tab.click("Next issue")
  offered = tab.texts(css(".absence option"))
  expect offered.size == 12 and offered.last() == "No. 61 · January 2028"
  tab.click("Away")
  expect bar(tab) == "Van is away for No. 50. Tap whoever covers, or Nobody."

  // The question is about the issue that it was asked in.
  tab.click("Next issue")
  expect not tab.is_visible("Nobody")
}

test "the question of who covers waits in its own issue, and outlasts a refusal" {
  tab = open_tab("/")
  question = "Post van is away for No. 49. Tap whoever covers, or Nobody."
  act_on(tab, post_van, "Away")
  tab.click("Next issue")
  expect bar(tab) == "Tap a count, then its new supplier, to relink. Tap a shape for more."
  tab.click("Previous issue")
  expect bar(tab) == question
  tap_stop(tab, high_crofts)
  expect refusals(tab) == ["High Crofts is a round, and hands only to its readers."]
  expect bar(tab) == question
  tab.click("Nobody")
  expect refusals(tab) == [] and tally(tab).stranded == 113
}
