import test_tabs { BrowserTab, css, open_tab, wait }
import ./page_helpers {
  Listener, carry_to_room, figures, finish_trips, open_house, player, requested, saved_picture,
  uncle,
}
import ./sounds { Speaker }

with test_tabs, Speaker = Listener {}

const resumed_line = "Your last evening was resumed."
const lost_line = "Your last evening couldn’t be brought back."

fn news(tab: BrowserTab) -> List<Text> { tab.texts(css(".news")) }

fn is_afresh(tab: BrowserTab, number: Int) -> Bool {
  tab.is_visible("Just the four of us.") and tab.is_visible("{number} Crooked Lane")
}

test "a reload restarts the unfinished trip, and keeps the finished ones and the dinner's picture" {
  set_time_limit(10m)
  tab = open_house(21)
  finish_trips(tab, 2)
  start = (player(tab), uncle(tab))
  tab.key_down("up")
  wait(4s)
  tab.key_up("up")
  expect tab.count(css(".scuff")) > 1 and news(tab).is_empty()
  tab.reload()
  expect tab.browser_messages().is_empty()
  expect figures(tab) == "2, 8, 1.94 m, 1" and requested(tab) == "conservatory"
  expect (player(tab), uncle(tab)) == start and news(tab) == [resumed_line]

  finish_trips(tab, 5)
  expect tab.texts(css(".trips b")).join(", ")
    == "dining room, parlor, conservatory, bathroom, library, kitchen, music room"
  expect tab.texts(css(".trips small")).map(line => "{line.words().list()[2]}")
    == ["0", "1", "4", "5", "3", "7", "20"]
  expect tab.texts(css(".caption"))[0].ends_with(" 40 scuffs · 0 of 7 stars")
    and news(tab).is_empty()

  picture = saved_picture(tab)
  tab.reload()
  expect tab.is_visible("Dinner is served.") and news(tab) == [resumed_line]
  expect saved_picture(tab) == picture and tab.downloads().size == 2

  tab.click("Play again")
  expect news(tab).is_empty()
  tab.reload()
  expect is_afresh(tab, 21) and news(tab).is_empty() and tab.browser_messages().is_empty()
}

test "a table that was down gets one doorbell, and looking at other houses doesn't lose it" {
  set_time_limit(2m)
  tab = open_house(14)
  carry_to_room(tab)
  tab.reload()
  expect tab.is_visible("The table is down.")
  wait(10s)
  expect Speaker.pitches.size == 2 and figures(tab) == "1, 6, 1.54 m, 1"

  tab.visit("/?house=7")
  expect is_afresh(tab, 7) and news(tab).is_empty()
  tab.click("Another house")
  tab.visit(each("/", "/?house=soup"))
  expect tab.address() == "/?house=14" and tab.is_visible("14 Crooked Lane")
  expect figures(tab) == "1, 6, 1.54 m, 1" and requested(tab) == "conservatory"
  wait(10s)
  expect Speaker.pitches.size == 2 and news(tab) == [resumed_line]
}

test "an early dinner follows a table that was down, and once it's served it comes back at once" {
  set_time_limit(5m)
  tab = open_house(37)
  finish_trips(tab, 3)
  carry_to_room(tab)
  tab.reload()
  wait(2s)
  expect tab.is_visible("Dinner for 10 at 37 Crooked Lane")
  wait(2s)
  shown = tab.screen()
  tab.reload()
  expect tab.screen() == shown
}

test "another house replaces the kept evening only once its table is set down" {
  set_time_limit(2m)
  finish_trips(open_house(14), 1)
  tab = open_house(7)
  tab.click("Grandma, steer")
  wait(300ms)
  expect open_tab("/").address() == "/?house=14"
  carry_to_room(tab)
  expect open_tab("/").address() == "/?house=7" and is_afresh(open_tab("/?house=14"), 14)
}

test "leaving for another house forgets the evening, whether or not it was resumed" {
  set_time_limit(2m)
  tab = open_house(14)
  finish_trips(tab, 1)
  if each(false, true) { tab.reload() }
  tab.click("Another house")
  tab.click("Stay")
  expect tab.stored_keys(:local).size == 1
  tab.click("Another house")
  tab.click("Leave")
  expect tab.stored_keys(:local).is_empty() and is_afresh(open_tab("/?house=14"), 14)
}

test "leaving an evening doesn't forget another tab's, even one that's just like it" {
  set_time_limit(2m)
  (first, second) = (open_house(14), open_house(each(14, 21)))
  finish_trips(first, 1)
  finish_trips(second, 1)
  first.click("Another house")
  first.click("Leave")
  third = open_tab("/")
  expect third.address() == second.address() and figures(third) == figures(second)
}

test "a tab that has resumed another's evening goes its own way" {
  set_time_limit(2m)
  first = open_house(21)
  finish_trips(first, 1)
  shown = first.screen()
  finish_trips(open_house(21), 1)
  expect first.screen() == shown
  first.click("Another house")
  first.click("Leave")
  expect figures(open_tab("/")) == "2, 8, 1.94 m, 1"
}

test "of two tables that are carried at once, the one that goes down last is kept" {
  set_time_limit(2m)
  tabs = [open_house(14), open_house(7)]
  for tab in tabs { tab.click("Grandma, steer") }
  var down = List<Int>()
  while down.size < 2 {
    wait(20ms)
    for i, tab in tabs {
      if tab.is_visible("The table is down.") and not down.has(i) { down.push(i) }
    }
  }

  // The earlier table's doorbell is still to come, and mustn't take the place of the later table.
  expect tabs[down[0]].is_visible("The table is down.")
  last = tabs[down[1]].address()
  tabs[down[1]].close()
  wait(2s)
  expect tabs[down[0]].is_visible("Ding dong!") and open_tab("/").address() == last
}

test "a kept evening that's cut off starts afresh, and a line says so" {
  set_time_limit(2m)
  tab = open_house(14)
  finish_trips(tab, 1)
  text = tab.stored(:local, storage_key) else panic("nothing was kept")
  tab.store(:local, storage_key, text[..text.size / 2])
  tab.visit("/")
  expect is_afresh(tab, 21) and news(tab) == [lost_line]
  finish_trips(tab, 1)
  tab.reload()
  expect figures(tab) == "1, 6, 1.54 m, 0" and news(tab) == [resumed_line]
}

test "if storage fills up, play goes on, and leaving still forgets the trips that were kept" {
  set_time_limit(2m)
  tab = open_house(21)
  finish_trips(tab, 1)
  tab.set_storage_full(true)
  finish_trips(tab, 1)
  expect figures(tab) == "2, 8, 1.94 m, 1" and figures(open_tab("/")) == "1, 6, 1.54 m, 0"
  tab.click("Another house")
  tab.click("Leave")
  expect is_afresh(open_tab("/"), 21)
}

// Reloads the tab, and says whether the browser asked first.
fn asks_before_reload(tab: BrowserTab) -> Bool {
  before = tab.browser_messages().size
  tab.reload()
  tab.browser_messages()[before..] == ["Leave site?"]
}

test "of two tabs, the browser only asks before reloading the one whose evening isn't kept" {
  set_time_limit(2m)
  (first, second) = (open_house(14), open_house(21))
  finish_trips(first, 1)
  shown = first.screen()
  finish_trips(second, 1)
  expect first.screen() == shown and asks_before_reload(first) and is_afresh(first, 14)
  expect not asks_before_reload(second) and figures(second) == "1, 6, 1.54 m, 0"
  expect not asks_before_reload(second)
}

test "the browser asks once the kept evening is behind this one, or has been forgotten elsewhere" {
  set_time_limit(2m)
  tab = open_house(21)
  finish_trips(tab, 1)
  if each(true, false) {
    tab.set_storage_full(true)
    finish_trips(tab, 1)
  } else {
    other = open_house(21)
    other.click("Another house")
    other.click("Leave")
  }

  expect asks_before_reload(tab)
}

test "the browser asks before reloading a tab that slept while its evening was replaced" {
  set_time_limit(2m)
  tab = open_house(21)
  finish_trips(tab, 1)
  tab.hide()
  tab.store(:local, storage_key, none, is_heard: false)
  tab.show()
  expect asks_before_reload(tab)
}

test "an evening is still kept if storage fills up between the table going down and the doorbell" {
  set_time_limit(2m)
  tab = open_house(14)
  carry_to_room(tab)
  tab.set_storage_full(true)
  wait(2s)
  expect tab.is_visible("Ding dong!") and not asks_before_reload(tab)
  wait(2s)
  expect figures(tab) == "1, 6, 1.54 m, 1" and requested(tab) == "conservatory"
}
