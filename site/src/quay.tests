// Helpers for the page tests.
import json
import test_tabs { BrowserTab, css, open_blank_tab }
import ./rules/chain { StopId }
import ./rules/fixtures { small_plan }
import ./state/book { Book }

// Opens the page on the plan in rules/fixtures.tests, at issue 49, with bundles of 20. A test can't
// write to `:unsent` before the page opens, so the book is left where an earlier version kept it.
pub fn open_small_plan(width: Int = 1440, browser: Str = "tab") -> BrowserTab {
  tab = open_blank_tab(browser: browser)
  tab.resize(width, 900)
  tab.store(:local, "book", json.encode(Book(small_plan())))
  tab.visit("/")
  tab
}

pub fn labels(tab: BrowserTab) -> List<Text> { tab.texts(css(".label")) }

pub fn label(tab: BrowserTab, id: StopId) -> Text { tab.texts(css("#label-{id}"))[0] }

pub fn tap_stop(tab: BrowserTab, id: StopId) { tab.click(css("#stop-{id}")) }

pub fn tap_label(tab: BrowserTab, id: StopId) { tab.click(css("#label-{id}")) }

pub fn tap_if_there(tab: BrowserTab, target: Str) {
  if tab.is_visible(target) { tab.click(target) }
}

pub fn relink(tab: BrowserTab, id: StopId, supplier: StopId) {
  tap_label(tab, id)
  tap_stop(tab, supplier)
}

// Opens a stop's details, and presses one of the buttons there.
pub fn act_on(tab: BrowserTab, id: StopId, button: Str) {
  tap_stop(tab, id)
  tab.click(button)
}

// Changes one field of a stop's form, and goes back to the list of calls.
pub fn edit_details(tab: BrowserTab, id: StopId, field: Str, text: Str) {
  act_on(tab, id, "Edit details")
  tab.type(field, text)
  tab.click("Save")
  tab.click("Close")
}

// `answer` says whether it's the same person.
pub fn change_person(tab: BrowserTab, id: StopId, name: Str, answer: Str) {
  act_on(tab, id, "Edit details")
  tab.type("Who to ring", name)
  tab.click(answer)
  tab.click("Save")
  tab.click("Close")
}

// `until` is the last issue, as its menu has it.
pub fn send_away(tab: BrowserTab, id: StopId, cover: StopId?, until: Str? = none) {
  tap_stop(tab, id)
  if until is some(last) { tab.type("Last issue away", last) }
  tab.click("Away")
  if cover is some(other) { tap_stop(tab, other) } else { tab.click("Nobody") }
}

pub fn bar(tab: BrowserTab) -> Text { tab.texts(css(".prompt"))[0] }

// Returns what the bottom bar then says.
pub fn find_cover(tab: BrowserTab, absent: StopId, cover: StopId) -> Text {
  act_on(tab, absent, "Dropped out? Find cover")
  tap_stop(tab, cover)
  bar(tab)
}

pub fn one_offs(tab: BrowserTab) -> List<Text> { tab.texts(css(".one-offs p")) }

pub fn cancel_oldest(tab: BrowserTab) { tab.click(css(".one-offs li:first-child button")) }

// The stops whose arrows are marked as unusual.
pub fn unusual(tab: BrowserTab) -> List<Text> { tab.texts(css(".spot:has(.unusual) strong")) }

pub fn refusals(tab: BrowserTab) -> List<Text> { tab.texts(css(".refusal")) }

pub fn to_call(tab: BrowserTab) -> List<Text> { tab.texts(css(".call h3")) }

// The paid copies, those on their way, those stranded, and the renewal slips.
pub fn tally(tab: BrowserTab) -> Text { tab.texts(css(".tally dd")).join(" ") }

pub const small_labels: List<Text> = [
  "Press to Van: 3 bundles + 3 loose 4 slips",
  "Van to Porch: 2 bundles + 3 loose 3 slips",
  "Porch to Hill: 1 bundle + 5 loose 3 slips",
  "Porch to Glen: 0 bundles + 18 loose no slips",
  "Van to Shore: 1 bundle + 0 loose 1 slip",
  "Press to Ferry: 0 bundles + 7 loose no slips",
  "Ferry to Islet: 0 bundles + 7 loose no slips",
]

// The sample island's stops.
pub const post_van: StopId = 1
pub const kirk_porch: StopId = 2
pub const high_crofts: StopId = 3
pub const mill_glen: StopId = 4
pub const west_sands: StopId = 5
pub const noon_ferry: StopId = 6
pub const pier_bike: StopId = 7
pub const little_orra: StopId = 8
pub const the_light: StopId = 9
pub const shop_porch: StopId = 10
