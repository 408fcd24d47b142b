// The button that repeats the one-offs of the issue before.
import test_tabs { BrowserTab, css, open_tab }
import ../../rules/fixtures { ferry, glen, hill, porch, van }
import ../../rules/plan { printer }
import ../helpers/actions {
  act_on, cancel_oldest, choose_issue, click_all, relink, send_away, tap_label, tell_everyone,
}
import ../helpers/maps {
  kirk_porch, noon_ferry, open_small_plan, post_van, shop_porch, the_light, west_sands,
}
import ../helpers/readings { bar, label, labels, one_offs, refusals, tally, to_call, unusual }

with test_tabs

const van_is_covered = "Post van is away, and Shop porch covers."

fn offers(tab: BrowserTab) -> List<Text> { tab.texts(css(".repeat button")) }

test "only the next issue offers an absence again, and a repeat can be repeated" {
  tab = open_tab("/")
  for step in ["Previous issue", "Next issue", "Next issue", "Previous issue"] {
    tab.click(step)
    expect offers(tab) == []
  }

  send_away(tab, post_van, shop_porch)
  expect offers(tab) == []
  choose_issue(tab, 51)
  expect offers(tab) == []
  click_all(tab, ["Previous issue", "Same as No. 49"])
  expect bar(tab) == "Repeated 1 one-off from No. 49 in No. 50."
  expect label(tab, post_van) == "Post van: Away"
  expect label(tab, shop_porch) == "Quay Press to Shop porch: 11 bundles + 2 loose 10 slips"

  tab.click("Next issue")
  expect label(tab, post_van) == "Quay Press to Post van: 5 bundles + 11 loose 6 slips"
  tab.click("Same as No. 50")
  expect label(tab, shop_porch) == "Quay Press to Shop porch: 11 bundles + 2 loose 11 slips"
}

test "three one-offs are repeated in their order, as one step of Undo" {
  tab = open_tab("/")
  send_away(tab, post_van, none)
  relink(tab, west_sands, shop_porch)
  relink(tab, kirk_porch, noon_ferry)
  all_three = one_offs(tab)
  click_all(tab, ["Next issue", "Same as No. 49"])
  expect bar(tab) == "Repeated 3 one-offs from No. 49 in No. 50."
  expect one_offs(tab) == all_three
    and all_three == [
      "Post van is away, and nobody covers.",
      "West Sands collects from Shop porch.",
      "Kirk porch collects from Noon ferry.",
    ]
  expect tally(tab).copies() == (263, 263, 0)
  expect label(tab, noon_ferry) == "Quay Press to Noon ferry: 5 bundles + 1 loose 5 slips"

  tab.click("Undo")
  expect one_offs(tab) == []
  expect label(tab, post_van) == "Quay Press to Post van: 5 bundles + 10 loose 4 slips"
  tab.click("Redo")
  expect one_offs(tab) == all_three
}

test "the repeats come after the issue's own one-offs" {
  tab = open_tab("/")
  send_away(tab, post_van, shop_porch)
  tab.click("Next issue")
  relink(tab, the_light, noon_ferry)
  click_all(tab, ["No. 50 only", "Same as No. 49"])
  expect one_offs(tab) == ["The Light collects from Noon ferry.", van_is_covered]
  expect unusual(tab).sorted() == ["Kirk porch", "The Light", "West Sands"]
  tab.click("Previous issue")
  expect label(tab, the_light).starts_with("Pier bike to The Light: ")
}

test "a repeat outlasts its original, and a reload" {
  tab = open_tab("/")
  send_away(tab, post_van, shop_porch)
  click_all(tab, ["Next issue", "Same as No. 49", "Previous issue"])
  cancel_oldest(tab)
  expect label(tab, post_van).starts_with("Quay Press to Post van: 5 bundles + 13 loose ")
  tab.reload()
  tab.click("Next issue")
  expect label(tab, post_van) == "Post van: Away" and offers(tab) == []
}

test "cancelling a repeat leaves its original alone" {
  tab = open_tab("/")
  send_away(tab, post_van, shop_porch)
  click_all(tab, ["Next issue", "Same as No. 49", "Cancel: {van_is_covered}"])
  expect one_offs(tab) == [] and offers(tab) == ["Same as No. 49"]
  tab.click("Previous issue")
  expect one_offs(tab) == [van_is_covered]
}

test "calls follow the repeated map, and nobody counts as told" {
  tab = open_tab("/")
  send_away(tab, post_van, shop_porch)
  expect to_call(tab).size == 5
  tell_everyone(tab)
  tab.click("Next issue")
  expect to_call(tab).size == 12
  tab.click("Same as No. 49")
  expect to_call(tab).size == 11 and not to_call(tab).has("Post van")
  expect tab.texts(css("#call-{kirk_porch} li"))[0]
    .starts_with("Collect from Shop porch (Nadia) 3 bundles with 2 slips")
  expect not tab.texts(css("#call-{kirk_porch}"))[0].contains("Post van")
}

test "Nobody stays Nobody, and the bar says what that strands" {
  tab = open_tab("/")
  send_away(tab, post_van, none)
  click_all(tab, ["Next issue", "Same as No. 49"])
  expect bar(tab) == "Repeated 1 one-off from No. 49 in No. 50. That leaves 110 copies stranded."

  // What's stranded in another issue isn't the press's doing.
  tab.click("Previous issue")
  expect bar(tab) == "Repeated 1 one-off from No. 49 in No. 50."
}

test "a longer absence isn't entered twice, and a second press changes nothing" {
  tab = open_small_plan()
  send_away(tab, van, ferry, until: "No. 50 · February 2027")
  relink(tab, hill, ferry)
  click_all(tab, ["Next issue", "Same as No. 49"])
  expect bar(tab)
    == "Repeated 1 one-off from No. 49 in No. 50. Left out 1 that No. 50 has already dealt with."
  tab.click("Same as No. 49")
  expect bar(tab)
    == "Repeated 0 one-offs from No. 49 in No. 50. Left out 2 that No. 50 has already dealt with."
  tab.reload()
  expect one_offs(tab) == ["Van is away, and Ferry covers.", "Hill collects from Ferry."]
  tab.click("Undo")
  expect one_offs(tab) == ["Van is away, and Ferry covers."]
}

test "a repeat is broken if its cover is gone, and the bar says so" {
  tab = open_small_plan()
  send_away(tab, porch, ferry)
  tab.click("Next issue")
  act_on(tab, ferry, "Remove from the map")
  tab.click("Same as No. 49")
  expect bar(tab)
    == "Repeated 1 one-off from No. 49 in No. 50. That leaves 51 copies stranded. That breaks a one-off in No. 50."
  expect label(tab, porch) == "Porch: Away" and tab.count(css(".broken")) == 1
}

test "a press that would make a loop is refused, and is no step of Undo" {
  tab = open_tab("/")
  relink(tab, kirk_porch, shop_porch)
  click_all(tab, ["No. 49 only", "Next issue"])
  relink(tab, shop_porch, kirk_porch)
  click_all(tab, ["No. 50 only", "Same as No. 49"])
  expect tally(tab).copies() == (263, 263, 0)
  expect refusals(tab) == [
    "Nothing is repeated. “Kirk porch collects from Shop porch” would be broken in No. 50: that would be a loop.",
  ]
  expect one_offs(tab) == ["Shop porch collects from Kirk porch."]
  expect label(tab, kirk_porch) == "Post van to Kirk porch: 8 bundles + 12 loose 8 slips"

  tab.click("Undo")
  expect one_offs(tab) == []
  tab.click("Same as No. 49")
  expect label(tab, kirk_porch) == "Shop porch to Kirk porch: 3 bundles + 0 loose 2 slips"
}

test "a press is refused if a cover is away" {
  tab = open_tab("/")
  send_away(tab, post_van, shop_porch)
  tab.click("Next issue")
  send_away(tab, shop_porch, noon_ferry)
  tab.click("Same as No. 49")
  expect tally(tab).copies() == (263, 263, 0)
  expect refusals(tab) == [
    "Nothing is repeated. “Post van is away, and Shop porch covers” would be broken in No. 50: Shop porch is away.",
  ]
  expect label(tab, post_van) == "Quay Press to Post van: 5 bundles + 10 loose 4 slips"
}

test "a link that has since been broken is repeated again" {
  tab = open_tab("/")
  relink(tab, kirk_porch, printer)
  tab.click("No. 49 only")
  relink(tab, post_van, kirk_porch)
  click_all(tab, ["Next issue", "Same as No. 49"])
  tab.click("Cancel: Kirk porch collects from Quay Press.")
  tab.click("Same as No. 49")
  expect bar(tab) == "Repeated 2 one-offs from No. 49 in No. 50."
  expect label(tab, post_van) == "Kirk porch to Post van: 2 bundles + 10 loose 2 slips"
  expect tally(tab).copies() == (263, 263, 0)

  (shown, listed) = (labels(tab), one_offs(tab))
  tab.click("Same as No. 49")
  expect labels(tab) == shown and one_offs(tab) == listed and refusals(tab) == []
}

test "a one-off that's broken in the issue before is repeated as it is" {
  tab = open_tab("/")
  send_away(tab, post_van, shop_porch)
  act_on(tab, shop_porch, "Remove from the map")
  click_all(tab, ["Next issue", "Same as No. 49"])
  expect refusals(tab) == [] and tally(tab).copies() == (263, 41, 222)
  expect one_offs(tab) == [
    "Post van is away, and a former carrier covers. Broken: they're off the map, so it counts as Nobody.",
  ]
}

test "a refusal names the first repeat that would break, and leaves the rest, and Redo, alone" {
  tab = open_small_plan()
  relink(tab, glen, van)
  tab.click("No. 49 only")
  relink(tab, hill, ferry)
  send_away(tab, porch, ferry)
  tab.click("Next issue")
  send_away(tab, ferry, none)
  relink(tab, hill, van)
  tab.click("Undo")
  (shown, saved) = (labels(tab), tab.stored(:unsent, "book"))
  tab.click("Same as No. 49")
  expect refusals(tab)
    == ["Nothing is repeated. “Hill collects from Ferry” would be broken in No. 50: Ferry is away."]
  expect labels(tab) == shown and tab.stored(:unsent, "book") == saved
  tab.click("Redo")
  expect one_offs(tab) == ["Ferry is away, and nobody covers.", "Hill collects from Van."]
}

test "a press takes back a first tap" {
  tab = open_small_plan()
  send_away(tab, porch, ferry)
  tab.click("Next issue")
  tap_label(tab, glen)
  tab.click("Same as No. 49")
  expect bar(tab) == "Repeated 1 one-off from No. 49 in No. 50." and not tab.is_visible("Nobody")
}
