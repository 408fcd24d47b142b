import test_tabs { css, open_tab }
import ./quay { little_orra, relink, shop_porch, to_call, west_sands }

with test_tabs

test "a new issue lists everyone whose count differs from the last that they heard" {
  tab = open_tab("/")
  tab.click("Next issue")
  expect tab.is_visible("12 calls to make") and not to_call(tab).has("Little Orra")
  expect tab.count(css(".changed")) == 11 and tab.count(css("#label-{little_orra}.changed")) == 0
  amounts = css("#call-{west_sands} b, #call-{west_sands} small")
  expect tab.texts(amounts)
    == ["2 bundles + 10 loose with 2 slips", "was 2 bundles + 11 loose with 2 slips"]
  tab.click("Previous issue")
  expect to_call(tab) == []

  tab.click("Next issue")
  for name in to_call(tab) { tab.click("Told {name}") }
  for button in ["Previous issue", "Next issue"] {
    tab.click(button)
    expect to_call(tab) == [] and tab.count(css(".flag, .changed")) == 0
  }

  tab.click("Next issue")
  expect tab.texts(amounts)
    == ["2 bundles + 10 loose with 3 slips", "was 2 bundles + 10 loose with 2 slips"]
}

test "a tick is put back in its own issue, which then follows the earlier one again" {
  tab = open_tab("/")
  relink(tab, little_orra, shop_porch)
  tab.click("Next issue")
  tab.click("Told Little Orra")
  tab.click("Previous issue")
  expect not tab.is_visible("Put back")
  tab.click("Next issue")
  tab.click("Put back")
  expect to_call(tab).has("Little Orra")

  for button in ["Previous issue", "Told Little Orra", "Next issue"] { tab.click(button) }
  expect not to_call(tab).has("Little Orra")
}

test "a call about one issue doesn't clear an earlier one" {
  tab = open_tab("/")
  relink(tab, west_sands, shop_porch)
  tab.click("Next issue")
  tab.click("Told West Sands")
  tab.click("Previous issue")
  expect to_call(tab) == ["Quay Press", "Post van", "West Sands", "Shop porch"]
  expect tab.texts(css("#call-{west_sands} li"))
    == ["Collect from Shop porch (Nadia), not Post van (Morag) 2 bundles + 11 loose with 2 slips"]
}
