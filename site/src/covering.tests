import test_tabs { BrowserTab, css, open_tab }
import ./quay { act_on, noon_ferry, pier_bike, tap_stop }
import ./rules/chain { StopId }

with test_tabs

// Returns what the bottom bar then says.
fn find_cover(tab: BrowserTab, absent: StopId, cover: StopId) -> Text {
  act_on(tab, absent, "Dropped out? Find cover")
  tap_stop(tab, cover)
  tab.texts(css(".prompt"))[0]
}

test "the bar says that the pier bike now has to cross the water" {
  expect find_cover(open_tab("/"), noon_ferry, pier_bike)
    == "Noon ferry is off the map, and Pier bike is covering. Pier bike collects from Quay Press now."
}
