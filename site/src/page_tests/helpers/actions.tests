// What a page test does to the page.
import test_tabs { BrowserTab, css }
import ../../rules/chain { StopId }
import ../../rules/issue { Issue, cover_date }
import ./readings { bar, to_call }

pub fn click_all(tab: BrowserTab, targets: [Text]) {
  for target in targets { tab.click(target) }
}

pub fn choose_issue(tab: BrowserTab, issue: Issue) {
  tab.type("Issue", "No. {issue} · {cover_date(issue)}")
}

pub fn tap_stop(tab: BrowserTab, id: StopId) { tab.click(css("#stop-{id}")) }

pub fn tap_label(tab: BrowserTab, id: StopId) { tab.click(css("#label-{id}")) }

pub fn tap_if_there(tab: BrowserTab, target: Str) {
  if tab.is_visible(target) { tab.click(target) }
}

pub fn relink(tab: BrowserTab, id: StopId, supplier: StopId) {
  tap_label(tab, id)
  tap_stop(tab, supplier)
}

pub fn cut(tab: BrowserTab, id: StopId) {
  tap_label(tab, id)
  tab.click("Nobody")
}

// Opens a stop's details, and presses one of the buttons there.
pub fn act_on(tab: BrowserTab, id: StopId, button: Str) {
  tap_stop(tab, id)
  tab.click(button)
}

// Changes one field of a stop's form, and goes back to the list of calls.
pub fn edit_details(tab: BrowserTab, id: StopId, field: Str, text: Str) {
  act_on(tab, id, "Edit details")
  tab.type(field, text)
  tab.click("Save")
  tab.click("Close")
}

// `answer` says whether it's the same person.
pub fn change_person(tab: BrowserTab, id: StopId, name: Str, answer: Str) {
  act_on(tab, id, "Edit details")
  tab.type("Who to ring", name)
  tab.click(answer)
  tab.click("Save")
  tab.click("Close")
}

// `until` is the last issue, as its menu has it.
pub fn send_away(tab: BrowserTab, id: StopId, cover: StopId?, until: Str? = none) {
  tap_stop(tab, id)
  if until is some(last) { tab.type("Last issue away", last) }
  tab.click("Away")
  if cover is some(other) { tap_stop(tab, other) } else { tab.click("Nobody") }
}

// Returns what the bottom bar then says.
pub fn find_cover(tab: BrowserTab, leaving: StopId, cover: StopId) -> Text {
  act_on(tab, leaving, "Dropped out? Find cover")
  tap_stop(tab, cover)
  bar(tab)
}

pub fn cancel_oldest(tab: BrowserTab) { tab.click(css(".one-offs li:first-child button")) }

pub fn tell_everyone(tab: BrowserTab) { click_all(tab, to_call(tab).map(name => "Told {name}")) }
