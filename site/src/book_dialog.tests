import test_tabs { BrowserTab, becomes_true, css, open_tab, role, wait }
import ./page_helpers {
  book_key, book_lines, carry_to_room, dine, evening_key, figures, finish_trips, go_to_house,
  hold_until_down, open_at_dinner, open_house, open_with_full_book, player, requested,
  saved_picture, standing,
}

with test_tabs

const empty_line =
  "No houses yet. Carry the table until dinner is served, and that house earns its place here."

fn read_book(tab: BrowserTab) -> List<Text> {
  tab.click("Book of houses")
  lines = book_lines(tab)
  tab.click("Close")
  lines
}

test "an evening that's reloaded on the way and at dinner has one picture, and one line in the book" {
  set_time_limit(10m)
  tab = open_house(832)
  hold_until_down(tab, "right")
  wait(2s)
  finish_trips(tab, 1)
  expect read_book(tab) == [empty_line]
  tab.reload()
  dine(tab)
  expect standing(tab) == "A new best for this house: 1 of 7 stars, 6 leaves and 37 scuffs."
  expect read_book(tab) == ["1 star in all", "832 1 of 7 6 37"]
  picture = saved_picture(tab)
  tab.reload()
  expect saved_picture(tab) == picture and picture.contains("1 of 7 stars")
  expect read_book(tab) == ["1 star in all", "832 1 of 7 6 37"]
}

test "no key moves the table while the book is open, or after it without a new press" {
  tab = open_house(21)
  tab.key_down("right")
  wait(200ms)
  tab.click("Book of houses")
  stopped = player(tab)
  for key in ["up", "down", "left", "w", "a", "s", "d"] {
    tab.key_down(key)
    wait(200ms)
    tab.key_up(key)
  }

  tab.key_down("down")
  if each(true, false) { tab.click("Close") } else { tab.press("escape") }
  tab.key_repeat("down")
  wait(1s)
  expect player(tab) == stopped and tab.count(css(".book")) == 0
  tab.key_up("right")
  tab.press("right")
  expect player(tab) != stopped
}

test "the doorbell and dinner come while the book is open, and the dinner appears in it" {
  set_time_limit(5m)
  tab = open_house(37)
  tab.set_frame_rate(10)
  for trip in 1..=4 {
    carry_to_room(tab)
    tab.click("Book of houses")
    wait(2s)
    if trip < 4 {
      expect figures(tab).starts_with("{trip}, ") and book_lines(tab) == [empty_line]
    } else {
      expect book_lines(tab) == ["0 stars in all", "37 0 of 4 3 23"]
    }

    tab.press("escape")
    expect tab.is_focused("Book of houses")
  }

  expect tab.is_visible("Dinner is served.")
}

test "two tabs share the book without a reload, even while it's open" {
  set_time_limit(10m)
  (first, second) = (open_house(60), open_house(37))
  dine(first)
  first.click("Book of houses")
  dine(second)
  both: List<Text> = [
    "0 stars in all",
    "37 0 of 4 3 23",
    "60 0 of 5 4 16",
  ]
  expect book_lines(first) == both and read_book(second) == both
}

test "full storage leaves the old book, and a damaged one is replaced by the next dinner" {
  set_time_limit(15m)
  tab = open_at_dinner(37)
  tab.visit("/?house=60")
  tab.click("Mute")
  tab.set_storage_full(true)
  dine(tab)
  expect standing(tab) == "This is a new best, but it couldn’t be written down in the book."
  expect read_book(tab) == ["0 stars in all", "37 0 of 4 3 23"]

  tab.set_storage_full(false)
  tab.visit("/?house=21")
  tab.click("Mute")
  finish_trips(tab, 1)
  text = tab.stored(:local, book_key) else panic("there's no book")
  tab.store(:local, book_key, text[..text.size / 2])
  tab.reload()
  tab.click("Mute")
  expect figures(tab) == "1, 6, 1.54 m, 0"
  expect read_book(tab) == ["The book couldn’t be read. Your next dinner will begin a new one."]
  dine(tab)
  expect read_book(tab) == ["0 stars in all", "21 0 of 7 6 40"]
}

fn enter(tab: BrowserTab, text: Str) {
  tab.type("House number", text)
  tab.press_in("House number", "enter")
}

test "a number from 1 to 999 leads to that house, after the question, and nothing else does" {
  set_time_limit(2m)
  tab = open_house(21)
  finish_trips(tab, 1)
  tab.click("Book of houses")
  expect book_lines(tab) == [empty_line] and tab.count(role(:alert)) == 0
  for text in ["0", "1000", "soup", "", "-5", "3.7", "3 7", "99999999999999999999"] {
    enter(tab, text)
    expect tab.texts(role(:alert)) == ["Enter a number from 1 to 999."]
    expect tab.address() == "/?house=21" and not tab.is_visible("Leave before dinner?")
  }

  enter(tab, "37")
  expect tab.is_visible("Leave before dinner?") and tab.count(role(:alert)) == 0
  tab.click("Stay")
  expect tab.address() == "/?house=21" and figures(tab) == "1, 6, 1.54 m, 0"
  expect tab.stored_keys(:local).size == 1

  enter(tab, "37")
  tab.click("Leave")
  expect tab.is_visible("Just the four of us.") and tab.is_visible("37 Crooked Lane")
  expect tab.address() == "/?house=37" and tab.stored_keys(:local).is_empty()
  expect tab.count(css(".book")) == 0 and read_book(tab) == [empty_line]
}

test "before the first doorbell there's no question, and the house is just as a visitor finds it" {
  tab = open_house(21)
  carry_to_room(tab)
  (text, number) = each(("1", 1), (" 999 ", 999), ("21", 21))
  tab.click("Book of houses")
  tab.type("House number", text)
  tab.click("Go")
  wait(5s)
  expect tab.screen() == open_house(number).screen()
  start = player(tab)
  tab.press("right")
  expect player(tab) != start
}

test "another tab's kept evening is resumed from the book, and gets its own doorbell" {
  set_time_limit(2m)
  other = open_house(14)
  carry_to_room(other)
  kept = other.stored(:local, evening_key)
  other.close()

  // Both tables are down, and the other is the one that's kept.
  tab = open_house(21)
  carry_to_room(tab)
  tab.store(:local, evening_key, kept)
  go_to_house(tab, 14)
  expect tab.is_visible("Your last evening was resumed.") and tab.is_visible("The table is down.")
  wait(5s)
  expect tab.address() == "/?house=14" and tab.is_visible("14 Crooked Lane")
  expect figures(tab) == "1, 6, 1.54 m, 1" and requested(tab) == "conservatory"
  expect figures(open_tab("/")) == "1, 6, 1.54 m, 1"
}

test "picking a listed house from another house brings back the dinner that's kept there" {
  set_time_limit(5m)
  tab = open_at_dinner(37)
  shown = standing(tab)
  tab.visit("/?house=5")
  tab.click("Book of houses")
  tab.click("Go to house 37")
  expect tab.is_visible("Dinner is served.") and standing(tab) == shown

  // From that dinner itself, it's the evening that's left.
  tab.click("Book of houses")
  tab.click("Go to house 37")
  expect tab.is_visible("Just the four of us.") and tab.address() == "/?house=37"
  expect tab.stored_keys(:local) == [book_key]
}

test "the keyboard alone opens a full book, goes down its houses in order, and picks one" {
  set_time_limit(2m)
  tab = open_with_full_book()
  tab.press_in("Book of houses", "enter")
  for control in ["Close", "House number", "Go", css(".bests")] {
    expect tab.is_focused(control)
    tab.press("tab")
  }

  // That's well past the rows that were drawn at first.
  for house in 1..=60 {
    expect tab.is_focused("Go to house {house}")
    tab.press("tab")
    wait(50ms)
  }

  tab.press("enter")
  expect tab.address() == "/?house=61"
}

test "in a full book, the End key reaches the last houses, and Escape closes it" {
  set_time_limit(2m)
  tab = open_with_full_book()
  tab.press_in("Book of houses", "enter")
  tab.press_in(css(".bests"), "end")
  expect becomes_true(5s, () => tab.is_visible("Go to house 999"))
  tab.press("escape")
  expect tab.count(css(".book")) == 0 and tab.is_focused("Book of houses")
}
