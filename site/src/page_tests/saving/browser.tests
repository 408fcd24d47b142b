// What's kept in the browser, including what an earlier version left there.
import json
import test_tabs { TabStorageArea, css, open_blank_tab, open_tab }
import ../../rules/fixtures { edited_plan, ferry, glen, hill, small_plan, van }
import ../../state/book { Book }
import ../helpers/actions { click_all, relink }
import ../helpers/maps { open_small_plan, small_labels }
import ../helpers/readings { label, labels, refusals, to_call }

with test_tabs

test "she's told if the saved map can't be read" {
  tab = open_small_plan()
  tab.store(each(TabStorageArea.local, :unsent), "book", "seaweed")
  tab.reload()
  expect refusals(tab) == ["The saved map couldn't be read, so this is the sample island."]
  expect tab.count(css(".shape")) == 13
}

test "what an earlier version saved is carried over" {
  tab = open_blank_tab()
  tab.store(:local, "book", json.encode(Book(small_plan())))
  tab.store(:local, "issue", "48")
  tab.store(:local, "bundle size", "10")
  tab.visit("/")
  relink(tab, hill, ferry)
  tab.reload()
  expect label(tab, hill) == "Ferry to Hill: 2 bundles + 7 loose 2 slips"
}

test "in an older save, what each stop knew counts as told for the issue that was chosen" {
  (agreed, plan) = (json.encode(small_plan()), json.encode(edited_plan([:relink(van, glen)])))
  log = `{"agreed":` + agreed + `,"briefings":[{"plan":` + plan + `,"told":[5]}]}`
  tab = open_blank_tab()
  tab.resize(1440, 900)
  tab.store(:local, "book", `{"plan":` + plan + `,"log":` + log + `,"next_id":8}`)
  tab.store(:local, "issue", "50")
  tab.visit("/")
  expect to_call(tab) == ["Van", "Porch"]

  is_van_told = each(false, true)
  if is_van_told { tab.click("Told Van") }
  tab.click("Previous issue")
  tab.reload()
  expect to_call(tab) == ["Van", "Porch", "Glen"]
  tab.click("Next issue")
  expect to_call(tab) == if is_van_told { ["Porch"] } else { ["Van", "Porch"] }
}

test "the map can still be changed, and changed back, when storage is full" {
  tab = open_small_plan()
  tab.set_storage_full(true)
  relink(tab, hill, ferry)
  relink(tab, glen, ferry)
  expect label(tab, hill) == "Ferry to Hill: 1 bundle + 5 loose 3 slips"
  expect label(tab, glen) == "Ferry to Glen: 0 bundles + 18 loose no slips"
  expect tab.has_text(css("#notices"), "save")
  click_all(tab, ["Undo", "Undo"])
  expect labels(tab) == small_labels
}

test "whatever she does is saved only where a crash can't take it" {
  set_time_limit(180s)
  tab = open_tab("/")
  tab.click("Next issue")
  tab.run_random_steps(60)
  for area in [TabStorageArea.local, :device] { expect tab.stored_keys(area) == [] }
  for area in [TabStorageArea.session, :tab] { expect tab.stored_keys(area) == ["history mark"] }
  expect tab.stored_keys(:unsent).has("issue")
}
