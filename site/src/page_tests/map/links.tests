// Linking and cutting on the usual map, and the links that are refused.
import test_tabs { css }
import ../../rules/fixtures { ferry, glen, hill, porch, van }
import ../../rules/plan { printer }
import ../helpers/actions { act_on, cut, relink, tap_label, tap_stop }
import ../helpers/maps { open_small_plan, small_labels }
import ../helpers/readings { Tally, label, labels, refusals, tally }

with test_tabs

test "two taps move an arrow, and the counts on both paths follow" {
  tab = open_small_plan()
  tap_label(tab, hill)
  expect tab.is_visible("Who hands to Hill? Tap the new supplier.")
  tap_stop(tab, ferry)
  expect tab.is_visible("Ferry now hands to Hill, for every issue.")
  tab.reload()
  expect labels(tab) == [
    "Press to Van: 1 bundle + 18 loose 1 slip",
    "Van to Porch: 0 bundles + 18 loose no slips",
    "Porch to Glen: 0 bundles + 18 loose no slips",
    "Van to Shore: 1 bundle + 0 loose 1 slip",
    "Press to Ferry: 1 bundle + 12 loose 3 slips",
    "Ferry to Hill: 1 bundle + 5 loose 3 slips",
    "Ferry to Islet: 0 bundles + 7 loose no slips",
  ]
}

test "only those who could be the supplier are offered" {
  tab = open_small_plan()
  tap_label(tab, van)
  expect tab.texts(css(".offered strong")) == ["Press", "Ferry"]
}

test "a bad link is refused with its reason, and she can then tap someone else" {
  tab = open_small_plan()
  relink(tab, van, porch)
  expect refusals(tab) == ["That would be a loop: Porch gets its copies through Van."]
  tap_stop(tab, van)
  expect refusals(tab) == ["That would be a loop: Van can't hand to itself."]
  tap_stop(tab, glen)
  expect refusals(tab) == ["Glen is a round, and hands only to its readers."]
  expect labels(tab) == small_labels
  tap_stop(tab, ferry)
  expect refusals(tab) == [] and label(tab, van) == "Ferry to Van: 3 bundles + 3 loose 4 slips"
}

test "a first tap is taken back by Cancel, by Escape or by tapping it again" {
  tab = open_small_plan()
  tap_label(tab, hill)
  match each(0..3) {
    0 => tab.click("Cancel")
    1 => tab.press("escape")
    else => tap_label(tab, hill)
  }

  tap_stop(tab, ferry)
  expect labels(tab) == small_labels
}

test "neither a refusal nor choosing the same supplier is a step of Undo" {
  tab = open_small_plan()
  relink(tab, hill, glen)
  tap_stop(tab, porch)
  expect tab.is_visible("Porch still hands to Hill.") and tab.is_disabled("Undo")
}

test "a second supplier is refused, and a move is offered in its place" {
  tab = open_small_plan()
  act_on(tab, ferry, "Hand to someone")
  tap_stop(tab, hill)
  expect refusals(tab) == ["Hill can't have two suppliers, and Porch already hands to it."]
  tap_stop(tab, printer)
  expect refusals(tab) == ["Copies start at the printer, so nobody hands to it."]
  expect labels(tab) == small_labels and not tab.is_visible("Move it instead")
  tap_stop(tab, glen)
  tab.click("Move it instead")
  expect label(tab, glen) == "Ferry to Glen: 0 bundles + 18 loose no slips"
}

test "a carrier can hand to a stop that has no supplier, unless that makes a loop" {
  tab = open_small_plan()
  cut(tab, van)
  act_on(tab, porch, "Hand to someone")
  tap_stop(tab, van)
  expect refusals(tab) == ["That would be a loop: Porch gets its copies through Van."]
  tab.click("Cancel")
  act_on(tab, printer, "Hand to someone")
  expect tab.texts(css(".offered strong")) == ["Van"]
  tap_stop(tab, van)
  expect labels(tab) == small_labels
}

test "a link can be cut, which strands what it carried" {
  tab = open_small_plan()
  cut(tab, hill)
  expect tally(tab) == Tally(70, 45, 25, 4) and label(tab, hill) == "Hill: 25 stranded Tap to link"
  tap_stop(tab, hill)
  expect tab.is_visible("Stranded: no path leads here from the printer.")
  expect tab.texts(css(".details h3")) == ["25 copies needed"]
}
