import test_tabs { css, open_tab }
import ./quay { change_person, post_van, to_call }

with test_tabs

test "a corrected name stands nobody down, and a new person does" {
  tab = open_tab("/")
  change_person(tab, post_van, "Morag Flett", "Same person")
  expect to_call(tab) == []
  for (button, name) in [("Undo", "Morag"), ("Redo", "Morag Flett")] {
    tab.click(button)
    expect tab.texts(css("#stop-{post_van}")) == ["Post van {name}"]
    expect to_call(tab) == [] and tab.count(css(".flag, .changed")) == 0
  }

  change_person(tab, post_van, "Walt", "New person")
  expect tab.is_visible("5 calls to make")
  expect to_call(tab) == ["Quay Press", "Post van", "Kirk porch", "West Sands"]
  expect tab.texts(css("#call-{post_van} header p"))
    == ["Walt · 07700 900151", "Morag Flett · 07700 900151"]
  expect tab.is_visible("You're not needed for Post van, since Walt is taking over")
}
