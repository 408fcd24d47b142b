import json
import test_tabs { css, open_tab }
import ./quay { act_on, edit_details, label, open_small_plan, refusals, relink, tap_stop }
import ./rules/fixtures { edited_plan, ferry, hill, van }
import ./state/book { Book }

with test_tabs

const too_late = "The map has changed since you began. Try again."

test "a stop's form doesn't overwrite what another tab has changed" {
  tab = open_small_plan()
  act_on(tab, van, "Edit details")
  edit_details(open_tab("/"), van, "Phone", "07700 900999")
  tab.type("Name on the map", "Red van")
  tab.click("Save")
  expect refusals(tab) == [too_late]
  tap_stop(tab, van)
  expect tab.is_visible("Vera · 07700 900999")
}

test "a tab that slept through another's work doesn't erase it" {
  tab = open_small_plan()
  tab.hide()
  tab.store(:unsent, "book", json.encode(Book(edited_plan([:add(8)]))), is_heard: false)
  tab.show()
  relink(tab, hill, ferry)
  expect tab.is_visible(css("#stop-8")) and refusals(tab) == [too_late]
  relink(tab, hill, ferry)
  expect label(tab, hill) == "Ferry to Hill: 1 bundle + 5 loose 3 slips"
}
