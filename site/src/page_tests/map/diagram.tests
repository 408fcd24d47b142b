// How the diagram is drawn, and that it fits the screen.
import test_tabs { css, open_tab, wait }
import ../../rules/fixtures { shore, van }
import ../helpers/maps { open_small_plan }

with test_tabs

test "the page starts with the sample island" {
  tab = open_tab("/")
  expect tab.count(css(".shape")) == 13 and tab.count(css(".shaft")) == 12
  expect tab.texts(css("#stop-0")) == ["Quay Press Alec"]
}

test "the island fits any screen, with targets that are big and apart" {
  set_time_limit(120s)
  tab = open_tab("/")
  tab.resize(each(360, 820, 1100, 1280, 1920), 900)
  wait(1s)
  expect not tab.overflows_horizontally(css("html")) and not tab.overflows_horizontally(css("main"))
  boxes = tab.bounding_boxes(css(".shape, .label"))
  expect boxes.size == 25
  for i, box in boxes {
    expect box.height >= 60.0 and not boxes[..i].any(other => other.overlaps(box))
  }
}

test "an arrow is drawn from its supplier, through its label, to its receiver" {
  set_time_limit(120s)
  tab = open_small_plan()
  arrow = tab.bounding_box(css("#arrow-{shore}"))
  (from, to) = (tab.bounding_box(css("#stop-{van}")), tab.bounding_box(css("#stop-{shore}")))
  expect (arrow.x - (from.x + from.width)).abs() < 4.0
    and (arrow.x + arrow.width - to.x).abs() < 4.0
  expect from.y < arrow.y < from.y + from.height
    and to.y < arrow.y + arrow.height < to.y + to.height
  expect arrow.overlaps(tab.bounding_box(css("#label-{shore}")))
}
