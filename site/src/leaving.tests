import test_tabs { BrowserTab, css, wait }
import ./page_helpers { carry_to_room, figures, finish_trips, open_house, player }

with test_tabs

test "another house has an address of its own, and Grandma doesn't go on steering there" {
  tab = open_house(13)
  tab.click("Grandma, steer")
  wait(200ms)
  tab.click("Another house")
  expect not tab.is_visible("13 Crooked Lane")
  wait(1s)
  (walls, start) = (tab.attribute(css(".walls"), "d"), player(tab))
  tab.reload()
  expect tab.attribute(css(".walls"), "d") == walls and player(tab) == start
}

test "a doorbell that was about to ring doesn't follow you to another house" {
  tab = open_house(13)
  carry_to_room(tab)
  tab.click("Another house")
  wait(5s)
  expect tab.is_visible("Just the four of us.") and not tab.is_visible("13 Crooked Lane")
}

test "once relatives have come, leaving has to be confirmed" {
  tab = open_house(13)
  carry_to_room(tab)
  wait(2s)
  tab.click("Another house")
  tab.click("Stay")
  expect tab.is_visible("Ding dong!") and tab.is_visible("13 Crooked Lane")
  tab.click("Another house")
  tab.click("Leave")
  expect tab.is_visible("Just the four of us.") and tab.count(css(".leaf")) == 0
}

test "once relatives have come, a reload has to be confirmed, unless the evening is kept" {
  tab = open_house(21)
  is_full = each(true, false)
  tab.set_storage_full(is_full)
  finish_trips(tab, 1)
  expect figures(tab) == "1, 6, 1.54 m, 0"
  tab.reload()
  expect tab.browser_messages() == if is_full { ["Leave site?"] } else { [] }
  expect tab.is_visible("Just the four of us.") == is_full
}

test "with storage full, the browser asks before leaving just when the page's own button does" {
  set_time_limit(5m)
  (trips, pause) = each((0, 0s), (1, 0s), (1, 2s), (2, 0s), (4, 0s), (4, 2s))
  by_button = open_after(trips, pause)
  by_button.click("Another house")
  is_asked = by_button.is_visible("Leave before dinner?")
  by_button.close()

  by_browser = open_after(trips, pause)
  messages_before = by_browser.browser_messages().size
  by_browser.visit("/?house=1")
  expect (by_browser.browser_messages()[messages_before..] == ["Leave site?"]) == is_asked
}

// Dinner in this house comes after four trips.
fn open_after(trips: Int, pause: Duration) -> BrowserTab {
  tab = open_house(37)
  tab.set_storage_full(true)
  tab.set_frame_rate(10)
  for _ in 0..trips {
    wait(2s)
    carry_to_room(tab)
  }

  wait(pause)
  tab
}
