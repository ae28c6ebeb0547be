import test_tabs { BrowserTab, becomes_true, css, open_blank_tab, wait }
import ./book { Dinner }
import ./page_helpers {
  book_lines, carry_to_room, dine, figures, finish_trips, hold, open_at_dinner, open_house, player,
  requested, score, standing,
}

with test_tabs

const book_key = "one-more-table-leaf/book"

const empty_line =
  "No houses yet. Carry the table until dinner is served, and that house earns its place here."

fn read_book(tab: BrowserTab) -> List<Text> {
  tab.click("Book of houses")
  lines = book_lines(tab)
  tab.click("Close")
  lines
}

fn saved_picture(tab: BrowserTab) -> Text {
  tab.click("Save picture")
  tab.downloads().last()?.text() else panic("nothing was downloaded")
}

test "an evening that's reloaded on the way and at dinner has one picture, and one line in the book" {
  set_time_limit(10m)
  tab = open_house(832)
  hold(tab, "right")
  wait(2s)
  finish_trips(tab, 1)
  expect read_book(tab) == [empty_line]
  tab.reload()
  dine(tab)
  expect standing(tab) == "A new best for this house: 1 of 7 stars, 6 leaves and 37 scuffs."
  expect read_book(tab) == ["1 star in all", "832 1 of 7 6 37"]
  picture = saved_picture(tab)
  tab.reload()
  expect saved_picture(tab) == picture and picture.contains("1 of 7 stars")
  expect read_book(tab) == ["1 star in all", "832 1 of 7 6 37"]
}

test "no key moves the table while the book is open, or after it without a new press" {
  tab = open_house(21)
  tab.key_down("right")
  wait(200ms)
  tab.click("Book of houses")
  stopped = player(tab)
  for key in ["up", "down", "left", "w", "a", "s", "d"] {
    tab.key_down(key)
    wait(200ms)
    tab.key_up(key)
  }

  tab.key_down("down")
  if each(true, false) { tab.click("Close") } else { tab.press("escape") }
  tab.key_repeat("down")
  wait(1s)
  expect player(tab) == stopped and tab.count(css(".book")) == 0
  tab.key_up("right")
  tab.press("right")
  expect player(tab) != stopped
}

test "opening the book stops Grandma, whether she's thinking or steering, until she's asked again" {
  tab = open_house(21)
  tab.click("Grandma, steer")
  is_steering = each(true, false)
  if is_steering { wait(300ms) }
  tab.click("Book of houses")
  stopped = player(tab)
  wait(1s)
  tab.click("Close")
  wait(1s)
  expect player(tab) == stopped and tab.count(css(".way")) == if is_steering { 1 } else { 0 }
  expect tab.has_text(css(".score"), "Grandma has helped") == is_steering
  carry_to_room(tab)
}

test "the doorbell and dinner come while the book is open, and the dinner appears in it" {
  set_time_limit(5m)
  tab = open_house(37)
  tab.set_frame_rate(10)
  for trip in 1..=4 {
    carry_to_room(tab)
    tab.click("Book of houses")
    wait(2s)
    if trip < 4 {
      expect figures(tab).starts_with("{trip}, ") and book_lines(tab) == [empty_line]
    } else {
      expect book_lines(tab) == ["0 stars in all", "37 0 of 4 3 23"]
    }

    tab.press("escape")
    expect tab.is_focused("Book of houses")
  }

  expect tab.is_visible("Dinner is served.")
}

test "two tabs share the book without a reload, even while it's open" {
  set_time_limit(10m)
  (first, second) = (open_house(60), open_house(37))
  dine(first)
  first.click("Book of houses")
  dine(second)
  both: List<Text> = ["0 stars in all", "37 0 of 4 3 23", "60 0 of 5 4 16"]
  expect book_lines(first) == both and read_book(second) == both
}

test "full storage leaves the old book, and a damaged one is replaced by the next dinner" {
  set_time_limit(15m)
  tab = open_at_dinner(37)
  tab.visit("/?house=60")
  tab.click("Mute")
  tab.set_storage_full(true)
  dine(tab)
  expect standing(tab) == "This is a new best, but it couldn’t be written down in the book."
  expect read_book(tab) == ["0 stars in all", "37 0 of 4 3 23"]

  tab.set_storage_full(false)
  tab.visit("/?house=21")
  tab.click("Mute")
  finish_trips(tab, 1)
  text = tab.stored(:local, book_key) else panic("there's no book")
  tab.store(:local, book_key, text[..text.size / 2])
  tab.reload()
  tab.click("Mute")
  expect figures(tab) == "1, 6, 1.54 m, 0"
  expect read_book(tab) == ["The book couldn’t be read. Your next dinner will begin a new one."]
  dine(tab)
  expect read_book(tab) == ["0 stars in all", "21 0 of 7 6 40"]
}
