import test_tabs { BrowserTab, css, open_tab }
import ./quay { change_person, open_small_plan, post_van, to_call }
import ./rules/fixtures { van }

with test_tabs

test "a corrected name stands nobody down, and a new person does" {
  tab = open_tab("/")
  change_person(tab, post_van, "Morag Flett", "Same person")
  expect to_call(tab) == []
  for (button, name) in [("Undo", "Morag"), ("Redo", "Morag Flett")] {
    tab.click(button)
    expect tab.texts(css("#stop-{post_van}")) == ["Post van {name}"]
    expect to_call(tab) == [] and tab.count(css(".flag, .changed")) == 0
  }

  change_person(tab, post_van, "Walt", "New person")
  expect tab.is_visible("5 calls to make")
  expect to_call(tab) == ["Quay Press", "Post van", "Kirk porch", "West Sands"]
  expect tab.texts(css("#call-{post_van} header p"))
    == ["Walt · 07700 900151", "Morag Flett · 07700 900151"]
  expect tab.is_visible("You're not needed for Post van, since Walt is taking over")
}

// With so few names, they're often used again.
table Name | text: Str {
  blank    | ""
  vera     | "Vera"
  walt     | "Walt"
}

data Renaming { name: Name, is_same_person: Bool, is_told: Bool }

// How many calls there are, the stops that they're to, and the yellow arrows.
fn calls(tab: BrowserTab) -> List<Text> { tab.texts(css(".calls h2, .call h3, .changed")) }

test "the same person adds and loses no call, and a new one is always news" (steps: [Renaming; 3]) {
  set_time_limit(120s)
  tab = open_small_plan()
  var present = Name.vera
  for step in steps {
    if step.name == present { continue }
    present = step.name
    before = calls(tab)
    change_person(
      tab,
      van,
      present.text,
      if step.is_same_person { "Same person" } else { "New person" },
    )
    if step.is_same_person {
      expect calls(tab) == before
    } else if before == ["No calls to make"] {
      expect to_call(tab) == ["Press", "Van", "Porch", "Shore"]
    }

    if step.is_told {
      for name in to_call(tab) { tab.click("Told {name}") }
    }

    if not step.is_same_person { continue }
    after = calls(tab)
    for button in ["Undo", "Redo"] {
      tab.click(button)
      expect calls(tab) == after
    }
  }
}
