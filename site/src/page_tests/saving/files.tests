// Saving a file, opening one, and starting over.
import test_tabs { BrowserTab, css, open_tab }
import ../../rules/fixtures { ferry, hill, newcomer, van }
import ../helpers/actions { act_on, change_person, choose_issue, click_all, relink, send_away }
import ../helpers/maps { open_small_plan, post_van, shop_porch, west_sands }
import ../helpers/readings { label, refusals, to_call, unusual }

with test_tabs

fn save_file(tab: BrowserTab) -> Text {
  click_all(tab, ["Settings", "Save to a file"])
  (tab.downloads().last() else panic("a file is saved")).text()
}

fn choose_file(tab: BrowserTab, contents: [u8]) {
  tab.add_file("map.json", "application/json", contents)
  click_all(tab, ["Settings", "Open a file…"])
  tab.type(css("#file-to-open"), "map.json")
}

fn map_and_calls(tab: BrowserTab) -> List<Text> { tab.texts(css(".tally, .spot, .call")) }

fn file_after_one_call() -> Text {
  tab = open_tab("/", browser: "laptop")
  relink(tab, west_sands, shop_porch)
  tab.click("Told Quay Press")
  save_file(tab)
}

test "a saved file opens in a fresh browser, and a bad one then changes nothing" {
  set_time_limit(120s)
  file = file_after_one_call()
  tab = open_tab("/")
  choose_file(tab, file)
  tab.click("Open")
  expect label(tab, shop_porch) == "Quay Press to Shop porch: 8 bundles + 3 loose 7 slips"
  expect to_call(tab) == ["Post van", "West Sands", "Shop porch"]

  opened = map_and_calls(tab)
  looped = file.replace(`{"from":0,"to":1}`, `{"from":2,"to":1}`)
  bad_files: List<List<u8>> = [file.bytes[..file.size / 2], looped.bytes, [0xff], []]
  for bad in bad_files {
    tab.reload()
    choose_file(tab, bad)
    expect refusals(tab)
      == ["That file is damaged or breaks one of the map's rules, so nothing has changed."]
    expect map_and_calls(tab) == opened and not tab.is_visible("Open")
  }

  expect save_file(tab) == file
}

test "opening asks first, and only then ends Undo and Redo" {
  set_time_limit(120s)
  file = file_after_one_call()
  tab = open_small_plan()
  for supplier in [ferry, van] { relink(tab, hill, supplier) }
  tab.click("Undo")
  before = map_and_calls(tab)
  choose_file(tab, "seaweed")
  choose_file(tab, file)
  tab.click("Cancel")
  expect map_and_calls(tab) == before and tab.is_enabled("Undo") and tab.is_enabled("Redo")

  choose_file(tab, file)
  tab.click("Open")
  for _ in 0..2 {
    expect tab.count(css(".shape")) == 13 and tab.is_disabled("Undo") and tab.is_disabled("Redo")
    tab.reload()
  }
}

test "a file has each issue's calls, and those to people who have left the map" {
  set_time_limit(120s)
  tab = open_small_plan()
  click_all(tab, ["Add", "Add to the map", css("#stop-{ferry}"), "Next issue", "Told Volunteer 1"])
  act_on(tab, newcomer, "Remove from the map")
  change_person(tab, van, "Vera Gunn", "Same person")
  change_person(tab, van, "Walt", "New person")

  other = open_small_plan(browser: "phone")
  choose_file(other, save_file(tab))
  other.click("Open")
  for target in ["Add", "Add to the map", css("#stop-{ferry}"), "Previous issue"] {
    for it in [tab, other] { it.click(target) }
  }

  for _ in 49..=51 {
    expect map_and_calls(other) == map_and_calls(tab)
    for it in [tab, other] { it.click("Next issue") }
  }
}

test "a file restores the chosen issue and the bundle size, unless it's an older one" {
  set_time_limit(120s)
  first = open_small_plan(browser: "laptop")
  click_all(first, ["Next issue", "Settings", "Bundles of 25"])
  file = save_file(first)
  is_older = each(false, true)

  tab = open_tab("/")
  click_all(tab, ["Previous issue", "Settings", "Bundles of 10"])
  choose_file(tab, if is_older { file.replace(`,"issue":50,"bundle_size":25`, "") } else { file })
  tab.click("Open")
  tab.reload()
  expect label(tab, van)
    == if is_older {
      "Press to Van: 4 bundles + 5 loose 2 slips"
    } else {
      "Press to Van: 2 bundles + 13 loose no slips"
    }
}

test "a file has the one-offs, and the first browser can still undo them" {
  set_time_limit(120s)
  first = open_tab("/", browser: "laptop")
  click_all(first, ["Settings", "Bundles of 25", "Next issue"])
  send_away(first, post_van, shop_porch)
  first.click("Told Quay Press")

  tab = open_tab("/")
  choose_file(tab, save_file(first))
  tab.click("Open")
  expect tab.is_visible("One-offs in No. 50") and tab.is_visible("11 calls to make")
  expect label(tab, post_van) == "Post van: Away" and unusual(tab) == ["Kirk porch", "West Sands"]
  expect label(tab, shop_porch) == "Quay Press to Shop porch: 8 bundles + 22 loose 10 slips"

  first.reload()
  first.click("Undo")
  expect label(first, post_van).starts_with("Quay Press to Post van: ") and unusual(first) == []
}

test "a file has the one-offs that were repeated" {
  set_time_limit(120s)
  first = open_tab("/", browser: "laptop")
  send_away(first, post_van, shop_porch)
  click_all(first, ["Next issue", "Same as No. 49"])

  tab = open_tab("/")
  choose_file(tab, save_file(first))
  tab.click("Open")
  expect tab.is_visible("One-offs in No. 50") and label(tab, post_van) == "Post van: Away"
  expect map_and_calls(tab) == map_and_calls(first)
}

test "starting over asks first, and then leaves no calls and nothing to undo" {
  tab = open_small_plan()
  relink(tab, hill, ferry)
  for answer in ["Cancel", "Start over"] {
    expect tab.count(css(".shape")) == 8
    tab.click("Settings")
    tab.click("Start over…")
    tab.click(answer)
  }

  expect tab.count(css(".shape")) == 13 and to_call(tab) == [] and tab.is_disabled("Undo")
}

test "starting over goes back to No. 49, and keeps the bundle size" {
  tab = open_tab("/")
  choose_issue(tab, 51)
  click_all(tab, ["Settings", "Bundles of 25"])
  act_on(tab, post_van, "Remove from the map")
  click_all(tab, ["Settings", "Start over…", "Start over"])
  expect tab.value("Issue") == "49" and tab.is_visible("Handoff map · bundles of 25")
  expect label(tab, post_van) == "Quay Press to Post van: 4 bundles + 13 loose 5 slips"
  expect tab.is_visible("No calls to make") and tab.is_disabled("Undo")
}
