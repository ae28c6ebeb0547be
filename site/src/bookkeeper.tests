import test_tabs { BrowserTab, becomes_true, wait }
import ./page_helpers {
  carry_to_room, dine, evening_key, finish_trips, go_to_house, hold_until_down, open_at_dinner,
  open_house, standing,
}

with test_tabs

const unwritten_line = "This is a new best, but it couldn’t be written down in the book."
const unreadable_line = "The book couldn’t be read. Your next dinner will begin a new one."
const best_in_37 = "A new best for this house: 0 of 4 stars, 3 leaves and 23 scuffs."

fn stored_text(tab: BrowserTab) -> Text {
  tab.stored(:local, storage_key) else panic("there's no book")
}

// Each house's number, stars, trips, leaves and scuffs.
fn stored_bests(tab: BrowserTab) -> List<Text> {
  stored = Book.read(tab.stored(:local, storage_key)) else panic("the book is unreadable")
  stored.entries().map(entry => {
    Dinner { stars, trips, leaves, scuffs, .. } = entry.best
    "{entry.house}: {stars} of {trips}, {leaves}, {scuffs}"
  })
}

fn play_again(tab: BrowserTab, holding: Str? = none) -> Text {
  wait(2s)
  tab.click("Play again")
  if holding is some(key) { hold_until_down(tab, key) }
  dine(tab)
  standing(tab)
}

test "a star outweighs four more scuffs, and neither a worse dinner nor a tie changes the book" {
  set_time_limit(15m)
  tab = open_at_dinner(832)
  expect standing(tab) == "A new best for this house: 0 of 7 stars, 6 leaves and 33 scuffs."
  best = "1 of 7 stars, 6 leaves and 37 scuffs"
  expect play_again(tab, holding: "right") == "A new best for this house: {best}."
  text = stored_text(tab)
  expect play_again(tab) == "This house’s best is still {best}."
  expect play_again(tab, holding: "right") == "This house’s best is still {best}."
  expect stored_text(tab) == text
}

test "with no stars, fewer scuffs make a new best, and so does another leaf with more of them" {
  set_time_limit(15m)
  tab = open_at_dinner(160)
  expect standing(tab) == "A new best for this house: 0 of 6 stars, 5 leaves and 14 scuffs."
  expect play_again(tab, holding: "up")
    == "A new best for this house: 0 of 7 stars, 6 leaves and 21 scuffs."

  other = open_at_dinner(14)
  expect standing(other) == "A new best for this house: 0 of 7 stars, 6 leaves and 31 scuffs."
  expect play_again(other, holding: "right")
    == "A new best for this house: 0 of 7 stars, 6 leaves and 29 scuffs."
  expect stored_bests(tab) == ["14: 0 of 7, 6, 29", "160: 0 of 7, 6, 21"]
}

test "an evening that's left with its last table down doesn't count, unless it's resumed" {
  set_time_limit(5m)
  tab = open_house(37)
  finish_trips(tab, 3)
  carry_to_room(tab)
  is_resumed = each(true, false)
  if is_resumed {
    tab.reload()
  } else {
    tab.click("Another house")
    tab.click("Leave")
  }

  wait(5s)
  expect stored_bests(tab) == if is_resumed { ["37: 0 of 4, 3, 23"] } else { [] }
}

test "a new best is still one after a reload, and leaving it doesn't touch the book" {
  set_time_limit(5m)
  tab = open_at_dinner(37)
  text = stored_text(tab)
  tab.reload()
  expect standing(tab) == best_in_37
  tab.click(each("Play again", "Another house"))
  wait(2s)
  expect stored_text(tab) == text and tab.stored_keys(:local) == [storage_key]
}

test "two tabs that dine at once both get into the book" {
  set_time_limit(10m)
  tabs = [open_house(60), open_house(37)]
  finish_trips(tabs[0], 4)
  finish_trips(tabs[1], 3)
  for tab in tabs { tab.click("Grandma, steer") }
  expect becomes_true(60s, () => tabs.all(tab => tab.is_visible("Dinner is served.")))
  expect stored_bests(tabs[0]) == ["37: 0 of 4, 3, 23", "60: 0 of 5, 4, 16"]
}

test "a dinner is written down again if another tab wrote over it at the same instant" {
  set_time_limit(5m)
  tab = open_house(37)
  finish_trips(tab, 3)
  carry_to_room(tab)
  while not tab.is_visible("Dinner is served.") { wait(100ms) }
  tab.store(:local, storage_key, stored_text(tab).replace("[37,", "[5,"))
  go_to_house(tab, 37)
  wait(2s)
  expect stored_bests(tab) == ["5: 0 of 4, 3, 23", "37: 0 of 4, 3, 23"]
}

test "a dinner that couldn't be written down is, once it's resumed with room to spare" {
  set_time_limit(5m)
  tab = open_house(37)
  finish_trips(tab, 3)
  carry_to_room(tab)
  tab.set_storage_full(true)
  wait(5s)
  expect standing(tab) == unwritten_line and stored_bests(tab).is_empty()
  tab.set_storage_full(false)
  tab.reload()
  wait(2s)
  expect standing(tab) == best_in_37 and stored_bests(tab) == ["37: 0 of 4, 3, 23"]
}

test "a served dinner that comes back goes in a book that lacks it, but replaces no unreadable one" {
  set_time_limit(5m)
  tab = open_at_dinner(37)
  wait(2s)
  tab.store(:local, storage_key, none)
  tab.reload()
  expect standing(tab) == best_in_37 and stored_bests(tab) == ["37: 0 of 4, 3, 23"]

  wait(2s)
  damaged = stored_text(tab).replace(`"stars":0`, `"stars":5`)
  tab.store(:local, storage_key, damaged)
  tab.reload()
  wait(2s)
  expect standing(tab) == unreadable_line and stored_text(tab) == damaged
}

test "damage to the kept evening doesn't cost the book" {
  set_time_limit(5m)
  tab = open_at_dinner(37)
  tab.store(:local, evening_key, "soup")
  tab.reload()
  expect tab.is_visible("Your last evening couldn’t be brought back.")
  finish_trips(tab, 1)
  expect stored_bests(tab) == ["37: 0 of 4, 3, 23"]
}
