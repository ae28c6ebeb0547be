// How the page is laid out, in windows of every size from the smallest that it supports.
import test_tabs { BrowserTab, becomes_true, css, open_tab, wait }
import ./page_helpers {
  book_lines, dine, finish_trips, go_right, hold_until_down, let_grandma_begin, open_house,
  open_on_touch_screen, open_with_full_book, places, tap_key,
}

with test_tabs

// A box may stick out of the window by `slack` pixels.
fn expect_in_view(tab: BrowserTab, target: Str, width: Int, height: Int, slack: F64 = 0.0) {
  box = tab.bounding_box(target)
  expect box.x >= -slack and box.x + box.width <= F64(width) + slack
  expect box.y >= -slack and box.y + box.height <= F64(height) + slack
}

// Turns the wheel until the target is in the middle of the window, or as near as it goes.
fn scroll_to(tab: BrowserTab, target: Str, height: Int) {
  box = tab.bounding_box(target)
  tab.scroll_by(css("html"), 0.0, box.y + (box.height - F64(height)) / 2.0)
}

fn expect_whole_house(tab: BrowserTab, width: Int, height: Int) {
  tab.resize(width, height)
  expect tab.bounding_boxes(css(".stage > svg")).all(box => box.width >= 260.0)
  scroll_to(tab, css(".stage > svg"), height)
  expect_in_view(tab, css(".stage > svg"), width, height)
  expect not tab.overflows_horizontally(css("html"))
}

test "the plan and the closing picture can be seen whole in a split screen" {
  set_time_limit(5m)
  tab = open_house(37)
  sizes = [(360, 320), (390, 370), (427, 240), (500, 400), (568, 320), (601, 600), (300, 240)]
  for (width, height) in sizes { expect_whole_house(tab, width, height) }
  dine(tab)
  for (width, height) in sizes { expect_whole_house(tab, width, height) }
}

// These are close together where room is short, and fall on either side of each change of layout.
const widths = [300, 320, 360, 420, 480, 560, 600, 639, 640, 660, 720, 896, 897, 1280, 2560]
const heights = [240, 250, 280, 320, 400, 480, 640, 896, 1440]

// A finger on the plan steers, so the page can only be scrolled from beside, above or below it.
fn expect_room_to_scroll(tab: BrowserTab, width: Int, height: Int) {
  plan = tab.bounding_box(css(".plan"))
  expect F64(width) - plan.width >= 60.0 or F64(height) - plan.height >= 60.0
}

fn expect_every_button_clear(tab: BrowserTab, width: Int) {
  boxes = tab.bounding_boxes(css("button, .stage > svg"))
  for i, box in boxes {
    expect box.x >= 0.0 and box.x + box.width <= F64(width)
    expect not boxes[..i].any(other => other.overlaps(box))
  }
}

test "any window of 300 by 240 or more has the whole house, every button, and room to scroll" {
  set_time_limit(10m)
  tab = open_house(37)
  finish_trips(tab, 3)
  for is_dining in [false, true] {
    if is_dining { dine(tab) }
    for width in widths {
      for height in heights {
        expect_whole_house(tab, width, height)
        expect_every_button_clear(tab, width)
        if not is_dining { expect_room_to_scroll(tab, width, height) }
      }
    }
  }
}

test "in a low window, a finger can scroll past the plan, and use the buttons and dialogs" {
  set_time_limit(10m)
  (width, height) = each((300, 240), (360, 240), (640, 240))
  tab = open_on_touch_screen(37, width: width, height: height)
  scroll_to(tab, css(".plan"), height)
  top = tab.bounding_box(css("html")).y
  tab.finger_down(css("html"), 150.0, F64(height) - 15.0 - top)
  tab.finger_move(css("html"), 150.0, 100.0 - top)
  tab.finger_up()
  expect tab.bounding_box(css("html")).y < top - 30.0 and tab.is_disabled("Back up a meter")

  tab.press("right")
  for label in ["Mute", "Show me how", "Back up a meter", "Redo this trip"] { tab.tap(label) }
  finish_trips(tab, 1)
  for label in ["Another house", "Stay", "Book of houses", "Close"] { tab.tap(label) }
  dine(tab)
  wait(2s)
  for label in ["Save picture", "Play again", "Book of houses", "Go"] { tab.tap(label) }
  expect not tab.overflows_horizontally(css(".book, .bests"))
  tab.tap("Go to house 37")
  expect tab.is_visible("Just the four of us.") and tab.count(css(".book")) == 0
}

test "on a phone, the request and the whole house fit on the screen" {
  tab = open_tab("/")
  tab.resize(390, 700)
  expect not tab.overflows_horizontally(css("html"))
  expect tab.bounding_box(css(".plan")).width > 360.0
  expect_in_view(tab, css(".plan"), 390, 700)
}

test "on a phone that's held sideways, the house stays in view when you ask Grandma" {
  tab = open_house(13)
  tab.resize(667, 375)
  tab.click("Show me how")
  expect_in_view(tab, css(".plan"), 667, 375)
}

test "in a window of any shape, the whole house can be seen together with each button" {
  set_time_limit(2m)
  tab = open_house(13)
  (width, height) = each((360, 640), (768, 1024), (844, 390), (1280, 560), (1920, 1080))
  tab.resize(width, height)
  for button in ["Back up a meter", "Show me how", "Grandma, steer", "Redo this trip"] {
    before = tab.bounding_box(button)
    tab.scroll_by(css(".plan"), 0.0, before.y + before.height - F64(height))
    wait(500ms)
    expect not tab.bounding_box(css(".plan")).overlaps(tab.bounding_box(button))
    for target in [css(".plan"), button] { expect_in_view(tab, target, width, height, slack: 0.99) }
  }
}

// This doesn't change if a click scrolls the page.
fn top_of_plan(tab: BrowserTab) -> F64 {
  tab.bounding_box(css(".plan")).y - tab.bounding_box(css(".game")).y
}

test "on a phone, the score and the whole plan are in view, and help or a star doesn't move the plan" {
  set_time_limit(2m)
  tab = open_house(832)
  tab.resize(390, 800)
  top = top_of_plan(tab)
  hold_until_down(tab, "right")
  expect top_of_plan(tab) == top
  wait(2s)
  expect top_of_plan(tab) == top
  let_grandma_begin(tab)
  expect top_of_plan(tab) == top

  // The news of a resumed evening takes one more line.
  tab.reload()
  tab.scroll_by(css(".request"), 0.0, -800.0)
  for target in [css(".score"), css(".plan")] { expect_in_view(tab, target, 390, 800) }
}

const back_up = "Back up a meter"

fn expect_to_see_back_up_with_plan(tab: BrowserTab) {
  tab.scroll_by(css(".request"), 0.0, -800.0)
  for target in [Text(back_up), css(".score"), css(".plan")] {
    expect_in_view(tab, target, 390, 800)
  }

  expect not tab.bounding_box(back_up).overlaps(tab.bounding_box(css(".plan")))
}

test "on a phone, the button to back up is in view with the score and the plan, and a tap works once" {
  set_time_limit(2m)
  tab = open_on_touch_screen(832, width: 390, height: 800)
  expect_to_see_back_up_with_plan(tab)

  // The button doesn't push a new player's instructions off the screen.
  expect_in_view(tab, css(".tip"), 390, 800)
  after_25 = go_right(tab, 25)
  tap_key(tab, "right", 20)
  tab.tap(back_up)
  wait(1s)
  expect places(tab) == after_25
  hold_until_down(tab, "right")
  expect becomes_true(10s, () => tab.is_visible("Ding dong!"))
  expect_to_see_back_up_with_plan(tab)

  // The news of a resumed evening takes one more line.
  tab.reload()
  expect_to_see_back_up_with_plan(tab)
}

test "a book of all 999 houses fits a phone, and scrolls to its last house" {
  set_time_limit(2m)
  tab = open_with_full_book()
  (width, height) = each((390, 800), (320, 568), (667, 375))
  tab.resize(width, height)
  tab.click("Book of houses")
  expect book_lines(tab)[..3] == ["3,500 stars in all", "1 1 of 7 6 1", "2 2 of 7 6 2"]
  expect not tab.overflows_horizontally(css(".book, .bests"))
  for _ in 0..2 {
    tab.scroll_by(css(".bests"), 0.0, 100_000.0)
    wait(500ms)
  }

  expect book_lines(tab).last() == "999 7 of 7 6 999"
  for target in ["Close", "House number", "Go", "Go to house 999"] {
    expect_in_view(tab, target, width, height)
  }

  tab.tap("Go to house 999")
  expect tab.address() == "/?house=999"
}
