// One person may have several stops, so a text has to say which it's about.
import test_tabs { BrowserTab, css, open_tab }
import ../helpers/actions { act_on, change_person, find_cover, send_away, tap_stop }
import ../helpers/maps { island_newcomer, post_van, shop_porch }
import ../helpers/readings { to_call }

with test_tabs

// `target` is the link that sends it.
fn text_of(tab: BrowserTab, target: Str) -> Text {
  link = tab.attribute(target, "href") else panic("it's a link")
  (_, some(body)) = link.cut_text("body=") else panic("it has a body")
  body.percent_decode() else panic("it's text")
}

fn add_for_morag(tab: BrowserTab, name: Str) {
  tab.click("Add")
  tab.type("Name on the map", name)
  tab.type("Who to ring", "Morag")
  tab.type("Phone", "07700 900151")
  tab.click("Add to the map")
}

test "someone who covers for herself can tell her two texts apart" {
  tab = open_tab("/")
  add_for_morag(tab, "Morag's car")
  tab.click("Cancel")
  _ = find_cover(tab, post_van, island_newcomer)
  expect text_of(tab, "Text Post van")
    == "No. 49, Post van (The Tern). You're off the map, with nothing to collect or hand on."
  expect text_of(tab, "Text Morag's car").starts_with("No. 49, Morag's car (The Tern). ")
  expect text_of(tab, "Text Morag's car")
    .contains("Collect from Quay Press (Alec): 5 bundles + 13 loose with 5 slips.")
}

type Event = removed | covered | away | replaced | name_reused

test "every text begins with its issue and its own stop, whatever it has to say" {
  set_time_limit(120s)
  tab = open_tab("/")
  tab.click("Next issue")
  event = Event.all[each(0..Event.all.size)]
  match event {
    :removed => act_on(tab, post_van, "Remove from the map")
    :covered => _ = find_cover(tab, post_van, shop_porch)
    :away => send_away(tab, post_van, none)
    :replaced => change_person(tab, post_van, "Walt", "New person")
    :name_reused => {
      act_on(tab, post_van, "Remove from the map")
      add_for_morag(tab, "Post van")
      tap_stop(tab, shop_porch)
    }
  }

  var names = List<Text>()
  for id in 0..=island_newcomer {
    card = tab.texts(css("#call-{id} h3")).first() else continue
    name = if id == post_van and event == :name_reused { "the old {card}" } else { card }
    names.push(name)
    for place in 1..=tab.count(css("#call-{id} footer")) {
      link = css("#call-{id} footer:nth-of-type({place}) a:last-of-type")
      expect text_of(tab, link).starts_with("No. 50, {name} (The Tern). ")
    }
  }

  expect names.size >= 12 and Set.of(names).size == to_call(tab).size
  expect tab.count(css(".call footer")) == names.size + if event == :replaced { 1 } else { 0 }
}
