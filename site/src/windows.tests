// The page in windows of every size, from the smallest that it supports.
import test_tabs { BrowserTab, css, wait }
import ./page_helpers { dine, finish_trips, open_house, open_on_touch_screen }

with test_tabs

// Turns the wheel until the target is in the middle of the window, or as near as it goes.
fn scroll_to(tab: BrowserTab, target: Str, height: Int) {
  box = tab.bounding_box(target)
  tab.scroll_by(css("html"), 0.0, box.y + (box.height - F64(height)) / 2.0)
}

fn expect_whole_house(tab: BrowserTab, width: Int, height: Int) {
  tab.resize(width, height)
  expect tab.bounding_boxes(css(".stage > svg")).all(box => box.width >= 260.0)
  scroll_to(tab, css(".stage > svg"), height)
  house = tab.bounding_box(css(".stage > svg"))
  expect house.x >= 0.0 and house.x + house.width <= F64(width)
  expect house.y >= 0.0 and house.y + house.height <= F64(height)
  expect not tab.overflows_horizontally(css("html"))
}

test "the plan and the closing picture can be seen whole in a split screen" {
  set_time_limit(5m)
  tab = open_house(37)
  sizes = [(360, 320), (390, 370), (427, 240), (500, 400), (568, 320), (601, 600), (300, 240)]
  for (width, height) in sizes { expect_whole_house(tab, width, height) }
  dine(tab)
  for (width, height) in sizes { expect_whole_house(tab, width, height) }
}

// These go by small steps where room is short, and fall on either side of each change of layout.
const widths = [300, 320, 360, 420, 480, 560, 600, 639, 640, 660, 720, 896, 897, 1280, 2560]
const heights = [240, 250, 280, 320, 400, 480, 640, 896, 1440]

// A finger on the plan steers, so the page can only be scrolled from beside, above or below it.
fn expect_room_to_scroll(tab: BrowserTab, width: Int, height: Int) {
  plan = tab.bounding_box(css(".plan"))
  expect F64(width) - plan.width >= 60.0 or F64(height) - plan.height >= 60.0
}

fn expect_every_button_clear(tab: BrowserTab, width: Int) {
  boxes = tab.bounding_boxes(css("button, .stage > svg"))
  for i, box in boxes {
    expect box.x >= 0.0 and box.x + box.width <= F64(width)
    expect not boxes[..i].any(other => other.overlaps(box))
  }
}

test "any window of 300 by 240 or more has the whole house, every button, and room to scroll" {
  set_time_limit(10m)
  tab = open_house(37)
  finish_trips(tab, 3)
  for is_dining in [false, true] {
    if is_dining { dine(tab) }
    for width in widths {
      for height in heights {
        expect_whole_house(tab, width, height)
        expect_every_button_clear(tab, width)
        if not is_dining { expect_room_to_scroll(tab, width, height) }
      }
    }
  }
}

test "in a low window, a finger can scroll past the plan, and use the buttons and dialogs" {
  set_time_limit(10m)
  (width, height) = each((300, 240), (360, 240), (640, 240))
  tab = open_on_touch_screen(37, width: width, height: height)
  scroll_to(tab, css(".plan"), height)
  top = tab.bounding_box(css("html")).y
  tab.finger_down(css("html"), 150.0, F64(height) - 15.0 - top)
  tab.finger_move(css("html"), 150.0, 100.0 - top)
  tab.finger_up()
  expect tab.bounding_box(css("html")).y < top - 30.0 and tab.is_disabled("Back up a meter")

  tab.press("right")
  for label in ["Mute", "Show me how", "Back up a meter", "Redo this trip"] { tab.tap(label) }
  finish_trips(tab, 1)
  for label in ["Another house", "Stay", "Book of houses", "Close"] { tab.tap(label) }
  dine(tab)
  wait(2s)
  for label in ["Save picture", "Play again", "Book of houses", "Go"] { tab.tap(label) }
  expect not tab.overflows_horizontally(css(".book, .bests"))
  tab.tap("Go to house 37")
  expect tab.is_visible("Just the four of us.") and tab.count(css(".book")) == 0
}
