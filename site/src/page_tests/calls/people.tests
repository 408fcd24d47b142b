// Who is rung, by what name and on what number, when people are renamed, replaced or removed.
import test_tabs { BrowserTab, css, open_tab }
import ../../rules/fixtures { ferry, glen, shore, van }
import ../helpers/actions {
  act_on, change_person, click_all, edit_details, relink, tap_stop, tell_everyone,
}
import ../helpers/maps { open_small_plan, post_van }
import ../helpers/readings { to_call }

with test_tabs

test "a corrected name stands nobody down, and a new person does" {
  tab = open_tab("/")
  change_person(tab, post_van, "Morag Flett", "Same person")
  expect to_call(tab) == []
  for (button, name) in [("Undo", "Morag"), ("Redo", "Morag Flett")] {
    tab.click(button)
    expect tab.texts(css("#stop-{post_van}")) == ["Post van {name}"]
    expect to_call(tab) == [] and tab.count(css(".flag, .changed")) == 0
  }

  change_person(tab, post_van, "Walt", "New person")
  expect tab.is_visible("5 calls to make")
  expect to_call(tab) == ["Quay Press", "Post van", "Kirk porch", "West Sands"]
  expect tab.texts(css("#call-{post_van} header p"))
    == ["Walt · 07700 900151", "Morag Flett · 07700 900151"]
  expect tab.is_visible("You're not needed for Post van, since Walt is taking over")
}

test "the form asks just when who to ring changes, and waits for the answer" {
  tab = open_small_plan()
  act_on(tab, each(van, ferry), "Edit details")
  question = "Is this the same person as before?"
  for field in ["Name on the map", "Phone"] { tab.type(field, "7") }
  expect not tab.is_visible(question) and tab.is_enabled("Save")

  person = tab.value("Who to ring")
  tab.type("Who to ring", "Walt")
  expect tab.is_visible(question) and tab.is_disabled("Save")
  tab.click("New person")
  tab.type("Who to ring", person)
  tab.click("Save")
  expect tab.is_visible("0 calls")
}

test "a call uses the corrected name, even once they're off the map" {
  tab = open_small_plan()
  relink(tab, shore, ferry)
  change_person(tab, van, "Vera Gunn", "Same person")
  if each(false, true) { act_on(tab, van, "Remove from the map") }
  tab.reload()
  expect tab.texts(css("#call-{van} header p")) == ["Vera Gunn · 07700 900001"]
  expect tab.texts(css("#call-{shore} li"))
    == ["Collect from Ferry, not Van (Vera Gunn) 1 bundle with 1 slip"]
}

test "someone who comes back before anyone was told needs no call" {
  tab = open_small_plan()
  change_person(tab, van, "Vera Gunn", "Same person")
  for name in ["Walt", "Vera Gunn"] { change_person(tab, van, name, "New person") }
  expect to_call(tab) == []
}

test "someone with no name is stood down if there's a number to ring" {
  tab = open_small_plan()
  has_number = each(false, true)
  if has_number { edit_details(tab, ferry, "Phone", "07700 900003") }
  change_person(tab, ferry, "Walt", "New person")
  expect to_call(tab) == ["Press", "Ferry", "Islet"]
  expect tab.is_visible("{3 + Int(has_number)} calls to make")
  expect tab.is_visible("Ring 07700 900003") == has_number
}

test "someone who's replaced by a person with no name hears that someone else is taking over" {
  tab = open_tab("/")
  change_person(tab, post_van, "", "New person")
  expect tab.is_visible("5 calls to make") and to_call(tab).size == 4
  expect tab.texts(css("#call-{post_van} header p")).last() == "Morag · 07700 900151"
  expect tab.texts(css("#call-{post_van} ul")).last()
    == "You're not needed for Post van, since someone else is taking over"
  expect tab.texts(css("#call-{post_van} button")) == ["Told both"]
  tab.click("Told Post van")
  expect tab.is_visible("3 calls to make")
}

test "a removed carrier is still on the list of calls, with their number" {
  tab = open_small_plan()
  act_on(tab, van, "Remove from the map")
  tab.reload()
  expect tab.texts(css("#call-{van} header p")) == ["Vera · 07700 900001"]
  tab.click("Told Van")
  expect to_call(tab) == ["Press", "Porch", "Hill", "Glen", "Shore"]
}

test "a driver who's replaced is called too, and so is the new one if that's undone" {
  tab = open_small_plan()
  act_on(tab, van, "Edit details")
  tab.type("Who to ring", "Walt")
  tab.click("New person")
  tab.type("Phone", "07700 900002")
  tab.click("Save")
  tab.click("Close")
  (vera, walt) = ("Vera · 07700 900001", "Walt · 07700 900002")
  expect tab.texts(css("#call-{van} header p")) == [walt, vera]
    and tab.is_visible("5 calls to make")
  expect tab.texts(css("#call-{van} ul")).last()
    == "You're not needed for Van, since Walt is taking over"
  expect tab.attribute("Ring Van", "href") == "tel:07700900002"
  expect tab.attribute("Ring Vera", "href") == "tel:07700900001"
  expect tab.attribute("Text Vera", "href") is some(link)
    and link.starts_with("sms:07700900001")
    and link.contains("taking%20over")

  tab.click("Told Van")
  expect tab.is_visible("3 calls to make")
  tab.click("Undo")
  expect tab.texts(css(".call header p")) == [vera, walt]
}

test "a removed carrier is rung on the number that she corrected" {
  tab = open_small_plan()
  edit_details(tab, van, "Phone", "07700 900999")
  act_on(tab, van, "Remove from the map")
  expect tab.attribute("Ring Van", "href") == "tel:07700900999"
}

table Exit | button: Str {
  removed  | "Remove from the map"
  covered  | "Dropped out? Find cover"
  replaced | "Edit details"
}

test "however someone leaves, their call has the number that the map last had" {
  set_time_limit(120s)
  tab = open_small_plan()
  relink(tab, glen, van)
  if each(false, true) { tab.click("Told Van") }
  for phone in ["07700 900998", "07700 900999"] { edit_details(tab, van, "Phone", phone) }
  if each(false, true) { tab.click("Undo") }

  tap_stop(tab, van)
  details = tab.texts(css(".details a"))[0]
  exit = Exit.all[each(0..Exit.all.size)]
  tab.click(exit.button)
  match exit {
    :removed => {}
    :covered => tap_stop(tab, ferry)
    :replaced => {
      tab.type("Who to ring", "Walt")
      tab.click("New person")
      tab.type("Phone", "07700 900002")
      tab.click("Save")
    }
  }

  tab.reload()
  expect tab.texts(css("#call-{van} header p")).last() == details
}

test "someone who's taken off by Undo keeps the number that she corrected" {
  tab = open_small_plan()
  change_person(tab, van, "Walt", "New person")
  edit_details(tab, van, "Phone", "07700 900002")
  tab.click("Told Van")
  click_all(tab, ["Undo", "Undo"])
  expect tab.attribute("Ring Walt", "href") == "tel:07700900002"
}

// With so few names, they're often used again.
table Name | text: Str {
  blank    | ""
  vera     | "Vera"
  walt     | "Walt"
}

data Renaming { name: Name, is_same_person: Bool, is_told: Bool }

// How many calls there are, the stops that they're to, and the yellow arrows.
fn calls(tab: BrowserTab) -> List<Text> { tab.texts(css(".calls h2, .call h3, .changed")) }

test "the same person adds and loses no call, and a new one is always news" (steps: [Renaming; 3]) {
  set_time_limit(120s)
  tab = open_small_plan()
  var present = Name.vera
  for step in steps {
    if step.name == present { continue }
    present = step.name
    before = calls(tab)
    change_person(
      tab,
      van,
      present.text,
      if step.is_same_person { "Same person" } else { "New person" },
    )
    if step.is_same_person {
      expect calls(tab) == before
    } else if before == ["No calls to make"] {
      expect to_call(tab) == ["Press", "Van", "Porch", "Shore"]
    }

    if step.is_told { tell_everyone(tab) }
    if not step.is_same_person { continue }
    after = calls(tab)
    for button in ["Undo", "Redo"] {
      tab.click(button)
      expect calls(tab) == after
    }
  }
}
