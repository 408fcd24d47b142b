// One person may have several stops, so a text has to say which it's about.
import test_tabs { BrowserTab, open_tab }
import ./quay { find_cover, post_van }

with test_tabs

const new_stop = 13

// `target` is the link that sends it.
fn text_of(tab: BrowserTab, target: Str) -> Text {
  link = tab.attribute(target, "href") else panic("it's a link")
  (_, some(body)) = link.cut_text("body=") else panic("it has a body")
  body.percent_decode() else panic("it's text")
}

fn add_for_morag(tab: BrowserTab, name: Str) {
  tab.click("Add")
  tab.type("Name on the map", name)
  tab.type("Who to ring", "Morag")
  tab.type("Phone", "07700 900151")
  tab.click("Add to the map")
}

test "someone who covers for herself can tell her two texts apart" {
  tab = open_tab("/")
  add_for_morag(tab, "Morag's car")
  tab.click("Cancel")
  _ = find_cover(tab, post_van, new_stop)
  expect text_of(tab, "Text Post van")
    == "No. 49, Post van (The Tern). You're off the map, with nothing to collect or hand on."
  expect text_of(tab, "Text Morag's car").starts_with("No. 49, Morag's car (The Tern). ")
  expect text_of(tab, "Text Morag's car")
    .contains("Collect from Quay Press (Alec): 5 bundles + 13 loose with 5 slips.")
}
