// The two maps that the page tests open: the small plan, and the sample island.
import json
import test_tabs { BrowserTab, open_blank_tab }
import ../../rules/chain { StopId }
import ../../rules/fixtures { small_plan }
import ../../saved_book { Book }

// Opens the page on the plan in rules/fixtures.tests, at issue 49, with bundles of 20. A test can't
// write to `:unsent` before the page opens, so the book is left where an earlier version kept it.
pub fn open_small_plan(width: Int = 1440, browser: Str = "tab") -> BrowserTab {
  tab = open_blank_tab(browser: browser)
  tab.resize(width, 900)
  tab.store(:local, "book", json.encode(Book(small_plan())))
  tab.visit("/")
  tab
}

pub const small_labels: List<Text> = [
  "Press to Van: 3 bundles + 3 loose 4 slips",
  "Van to Porch: 2 bundles + 3 loose 3 slips",
  "Porch to Hill: 1 bundle + 5 loose 3 slips",
  "Porch to Glen: 0 bundles + 18 loose no slips",
  "Van to Shore: 1 bundle + 0 loose 1 slip",
  "Press to Ferry: 0 bundles + 7 loose no slips",
  "Ferry to Islet: 0 bundles + 7 loose no slips",
]

// The sample island's stops.
pub const post_van: StopId = 1
pub const kirk_porch: StopId = 2
pub const high_crofts: StopId = 3
pub const mill_glen: StopId = 4
pub const west_sands: StopId = 5
pub const noon_ferry: StopId = 6
pub const pier_bike: StopId = 7
pub const little_orra: StopId = 8
pub const the_light: StopId = 9
pub const shop_porch: StopId = 10

// The first stop that's added to the sample island. The small plan's is `newcomer`.
pub const island_newcomer: StopId = 13
