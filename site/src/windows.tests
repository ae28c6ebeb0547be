// The page in windows of every size, from the smallest that it supports.
import test_tabs { BrowserTab, css, wait }
import ./page_helpers { dine, open_house }

with test_tabs

// Turns the wheel until the target is in the middle of the window, or as near as it goes.
fn scroll_to(tab: BrowserTab, target: Str, height: Int) {
  box = tab.bounding_box(target)
  tab.scroll_by(css("html"), 0.0, box.y + (box.height - F64(height)) / 2.0)
}

fn expect_whole_house(tab: BrowserTab, width: Int, height: Int) {
  tab.resize(width, height)
  expect tab.bounding_boxes(css(".stage > svg")).all(box => box.width >= 260.0)
  scroll_to(tab, css(".stage > svg"), height)
  house = tab.bounding_box(css(".stage > svg"))
  expect house.x >= 0.0 and house.x + house.width <= F64(width)
  expect house.y >= 0.0 and house.y + house.height <= F64(height)
  expect not tab.overflows_horizontally(css("html"))
}

test "the plan and the closing picture can be seen whole in a split screen" {
  set_time_limit(5m)
  tab = open_house(37)
  sizes = [(360, 320), (390, 370), (427, 240), (500, 400), (568, 320), (601, 600), (300, 240)]
  for (width, height) in sizes { expect_whole_house(tab, width, height) }
  dine(tab)
  for (width, height) in sizes { expect_whole_house(tab, width, height) }
}
