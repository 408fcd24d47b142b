// What's kept in the browser, including what an earlier version left there.
import json
import test_tabs { TabStorageArea, css, open_blank_tab, open_tab }
import ../../rules/fixtures { edited_plan, ferry, glen, hill, small_plan, van }
import ../../saved_book { Book }
import ../helpers/actions { click_all, relink }
import ../helpers/maps { open_small_plan, shop_porch, small_labels }
import ../helpers/readings { label, labels, one_offs, refusals, to_call }

with test_tabs

test "she's told if the saved map can't be read" {
  tab = open_small_plan()
  tab.store(each(TabStorageArea.local, :unsent), "book", "seaweed")
  tab.reload()
  expect refusals(tab) == ["The saved map couldn't be read, so this is the sample island."]
  expect tab.count(css(".shape")) == 13
}

test "what an earlier version saved is carried over" {
  tab = open_blank_tab()
  tab.store(:local, "book", json.encode(Book(small_plan())))
  tab.store(:local, "issue", "48")
  tab.store(:local, "bundle size", "10")
  tab.visit("/")
  relink(tab, hill, ferry)
  tab.reload()
  expect label(tab, hill) == "Ferry to Hill: 2 bundles + 7 loose 2 slips"
}

test "in an older save, what each stop knew counts as told for the issue that was chosen" {
  (agreed, plan) = (json.encode(small_plan()), json.encode(edited_plan([:relink(van, glen)])))
  log = `{"agreed":` + agreed + `,"briefings":[{"plan":` + plan + `,"told":[5]}]}`
  tab = open_tab("/")
  tab.resize(1440, 900)

  // Books in this format have been kept in both places.
  area = each(TabStorageArea.local, :unsent)
  tab.store(area, "book", `{"plan":` + plan + `,"log":` + log + `,"next_id":8}`)
  tab.store(area, "issue", "50")
  tab.reload()
  expect to_call(tab) == ["Van", "Porch"]

  is_van_told = each(false, true)
  if is_van_told { tab.click("Told Van") }
  tab.click("Previous issue")
  tab.reload()
  expect to_call(tab) == ["Van", "Porch", "Glen"]
  tab.click("Next issue")
  expect to_call(tab) == if is_van_told { ["Porch"] } else { ["Van", "Porch"] }
}

// The page saved this after Post van was sent away for Nos. 49 to 50, with Shop porch as cover, and
// Quay Press was told. Don't make it again, since it stands for what's already in her browser.
const book_version_2: [u8] = embed "book_version_2.json"

test "a book in the format's second version opens with its one-offs, its calls and its Undo" {
  tab = open_tab("/")
  tab.store(:unsent, "book", book_version_2.utf8() else panic("it's text"))
  tab.close()
  again = open_tab("/")
  expect label(again, shop_porch) == "Quay Press to Shop porch: 11 bundles + 5 loose 10 slips"
  expect again.is_visible("4 calls to make") and refusals(again) == []
  again.click("Next issue")
  expect one_offs(again) == ["Post van is away, and Shop porch covers."]
  again.click("Undo")
  expect one_offs(again) == []
  again.click("Previous issue")
  expect one_offs(again) == [] and to_call(again) == ["Quay Press"]
}

test "the map can still be changed, and changed back, when storage is full" {
  tab = open_small_plan()
  tab.set_storage_full(true)
  relink(tab, hill, ferry)
  relink(tab, glen, ferry)
  expect label(tab, hill) == "Ferry to Hill: 1 bundle + 5 loose 3 slips"
  expect label(tab, glen) == "Ferry to Glen: 0 bundles + 18 loose no slips"
  expect tab.has_text(css("#notices"), "save")
  click_all(tab, ["Undo", "Undo"])
  expect labels(tab) == small_labels
}

test "whatever she does is saved only where a crash can't take it" {
  set_time_limit(180s)
  tab = open_tab("/")
  tab.click("Next issue")
  tab.run_random_steps(60)
  for area in [TabStorageArea.local, :device] { expect tab.stored_keys(area) == [] }
  for area in [TabStorageArea.session, :tab] { expect tab.stored_keys(area) == ["history mark"] }
  expect tab.stored_keys(:unsent).has("issue")
}
