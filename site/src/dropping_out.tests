import test_tabs { css }
import ./quay {
  act_on, label, labels, open_small_plan, refusals, relink, small_labels, tally, tap_label,
  tap_stop, to_call,
}
import ./rules/fixtures { ferry, hill, porch, shore, van }
import ./rules/plan { printer }

with test_tabs

test "a stop's details say what it collects, opens and hands on" {
  tab = open_small_plan(width: each(390, 1440))
  tap_stop(tab, porch)
  expect tab.texts(css(".details h3")) == ["43 copies from Van", "Opens 1 bundle, and hands on"]
  expect tab.texts(css(".pickup p")) == ["2 bundles + 3 loose with 3 slips"]
  expect tab.count(css(".pile .bundle")) == 2 and tab.count(css(".pile .loose")) == 3
  expect tab.texts(css(".drops li")) == ["Hill 1 bundle + 5 loose with 3 slips", "Glen 18 loose"]
  tab.click("Close")
  expect tab.count(css(".details")) == 0
}

test "a removed carrier's copies are marked as stranded until they're linked again" {
  tab = open_small_plan(width: each(390, 1440))
  act_on(tab, van, "Remove from the map")
  expect tab.is_visible("Van is off the map for good. That leaves 63 copies stranded.")
  expect tally(tab) == "70 7 63 4" and tab.is_visible("Stranded: no path from the printer")
  expect tab.count(css(".dry")) == 2 and tab.count(css(".tally .alarm")) == 1
  expect labels(tab) == [
    "Porch: 43 stranded Tap to link",
    "Stranded, Porch to Hill: 1 bundle + 5 loose 3 slips",
    "Stranded, Porch to Glen: 0 bundles + 18 loose no slips",
    "Shore: 20 stranded Tap to link",
    "Press to Ferry: 0 bundles + 7 loose no slips",
    "Ferry to Islet: 0 bundles + 7 loose no slips",
  ]

  relink(tab, porch, ferry)
  expect tally(tab) == "70 50 20 4"
  relink(tab, shore, printer)
  expect tally(tab) == "70 70 0 4" and tab.count(css(".band, .dry, .alarm")) == 0
}

test "the count of stranded copies in the bottom bar follows the issue" {
  tab = open_small_plan()
  act_on(tab, van, "Remove from the map")
  tab.click("Previous issue")
  expect tab.texts(css(".prompt"))
    == ["Van is off the map for good. That leaves 45 copies stranded."]
}

test "Undo brings back a removed carrier with all its links" {
  tab = open_small_plan()
  act_on(tab, each(van, porch, ferry), "Remove from the map")
  expect labels(tab) != small_labels
  tab.click("Undo")
  expect labels(tab) == small_labels and tally(tab) == "70 70 0 4" and to_call(tab) == []
}

test "a removed carrier is still on the list of calls, with their number" {
  tab = open_small_plan()
  act_on(tab, van, "Remove from the map")
  tab.reload()
  expect tab.texts(css("#call-{van} header p")) == ["Vera · 07700 900001"]
  tab.click("Told Van")
  expect to_call(tab) == ["Press", "Porch", "Hill", "Glen", "Shore"]
}

test "a link can be cut, which strands what it carried" {
  tab = open_small_plan()
  tap_label(tab, hill)
  tab.click("Nobody")
  expect tally(tab) == "70 45 25 4" and label(tab, hill) == "Hill: 25 stranded Tap to link"
  tap_stop(tab, hill)
  expect tab.is_visible("Stranded: no path leads here from the printer.")
  expect tab.texts(css(".details h3")) == ["25 copies needed"]
}

test "neither the printer nor a round with subscribers can be removed" {
  tab = open_small_plan()
  act_on(tab, hill, "Remove from the map")
  expect refusals(tab) == ["Hill has subscribers. Move them to another round first."]
  expect labels(tab) == small_labels
  tap_stop(tab, printer)
  expect tab.is_visible("70 copies to send out") and not tab.is_visible("Remove from the map")
}

test "a cover takes on all of a carrier's handovers, as one step of Undo" {
  tab = open_small_plan(width: each(390, 1440))
  act_on(tab, van, "Dropped out? Find cover")
  expect tab.texts(css(".offered strong")) == ["Press", "Porch", "Ferry"]
  tap_stop(tab, van)
  expect refusals(tab) == ["Van is the one that's dropping out."] and labels(tab) == small_labels
  tap_stop(tab, ferry)
  expect tab.is_visible("Van is off the map for good, and Ferry is covering.")
  expect label(tab, ferry) == "Press to Ferry: 3 bundles + 10 loose 4 slips"
  tab.click("Undo")
  expect labels(tab) == small_labels
}
