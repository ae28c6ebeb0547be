import test_tabs { BrowserTab, css, open_tab, role, wait }
import ./page_helpers { carry_to_room, figures, finish_trips, open_house, player }

with test_tabs

test "the address chooses the house" {
  walls = open_tab("/?house=7").attribute(css(".walls"), "d")
  expect open_tab("/?house=7").attribute(css(".walls"), "d") == walls
  tab = open_tab("/?house=8")
  expect tab.is_visible("8 Crooked Lane") and tab.attribute(css(".walls"), "d") != walls
}

test "an address that isn't on the street gives the first house" {
  for address in ["/", "/?house=0", "/?house=1000", "/?house=soup"] {
    expect open_tab(address).is_visible("21 Crooked Lane")
  }
}

test "another house has an address of its own, and Grandma doesn't go on steering there" {
  tab = open_house(13)
  tab.click("Grandma, steer")
  wait(200ms)
  tab.click("Another house")
  expect not tab.is_visible("13 Crooked Lane")
  wait(1s)
  (walls, start) = (tab.attribute(css(".walls"), "d"), player(tab))
  tab.reload()
  expect tab.attribute(css(".walls"), "d") == walls and player(tab) == start
}

test "a doorbell that was about to ring doesn't follow you to another house" {
  tab = open_house(13)
  carry_to_room(tab)
  tab.click("Another house")
  wait(5s)
  expect tab.is_visible("Just the four of us.") and not tab.is_visible("13 Crooked Lane")
}

test "once relatives have come, leaving has to be confirmed" {
  tab = open_house(13)
  carry_to_room(tab)
  wait(2s)
  tab.click("Another house")
  tab.click("Stay")
  expect tab.is_visible("Ding dong!") and tab.is_visible("13 Crooked Lane")
  tab.click("Another house")
  tab.click("Leave")
  expect tab.is_visible("Just the four of us.") and tab.count(css(".leaf")) == 0
}

test "once relatives have come, a reload has to be confirmed too, unless the evening is kept" {
  tab = open_house(21)
  is_full = each(true, false)
  tab.set_storage_full(is_full)
  finish_trips(tab, 1)
  expect figures(tab) == "1, 6, 1.54 m, 0"
  tab.reload()
  expect tab.browser_messages() == if is_full { ["Leave site?"] } else { [] }
  expect tab.is_visible("Just the four of us.") == is_full
}

test "with storage full, the browser asks before leaving just when the page's own button does" {
  set_time_limit(5m)
  (trips, pause) = each((0, 0s), (1, 0s), (1, 2s), (2, 0s), (4, 0s), (4, 2s))
  by_button = open_after(trips, pause)
  by_button.click("Another house")
  is_asked = by_button.is_visible("Leave before dinner?")
  by_button.close()

  by_browser = open_after(trips, pause)
  messages_before = by_browser.browser_messages().size
  by_browser.visit("/?house=1")
  expect (by_browser.browser_messages()[messages_before..] == ["Leave site?"]) == is_asked
}

// Dinner in this house comes after four trips.
fn open_after(trips: Int, pause: Duration) -> BrowserTab {
  tab = open_house(37)
  tab.set_storage_full(true)
  tab.set_frame_rate(10)
  for _ in 0..trips {
    wait(2s)
    carry_to_room(tab)
  }

  wait(pause)
  tab
}

test "the sound can be turned off and on" {
  tab = open_tab("/")
  tab.click("Mute")
  expect not tab.is_visible("Mute")
  tab.click("Unmute")
  expect tab.is_visible("Mute")
}

test "pressing things at random breaks nothing" {
  set_time_limit(3m)
  open_tab("/").run_random_steps(40)
}

test "after a redo or a move, the page shows just what a new visitor to that house sees" {
  set_time_limit(2m)
  tab = open_house(13)
  key = each("left", "up", "right")
  tab.key_down(key)
  wait(1s)
  tab.key_up(key)
  tab.click(each("Show me how", "Grandma, steer"))
  wait(100ms)
  tab.click(each("Redo this trip", "Another house"))
  shown = tab.screen()
  fresh = open_tab(tab.address())
  fresh.click("Mute")
  expect shown == fresh.screen()
  expect tab.count(css(".plan *")) == fresh.count(css(".plan *"))
}

test "Tab shows every tooltip that the mouse can" {
  set_time_limit(2m)
  tab = open_house(13)
  finish_trips(tab, 1)
  tab.focus("Unmute")
  var tips = Set<Text>()
  for _ in 0..tab.count(css("button, [data-tip]")) {
    wait(500ms)
    for tip in tab.texts(role(:tooltip)) {
      expect tab.attribute(css(":focus"), "data-tip") == tip
      tips.add(tip)
    }

    tab.press("tab")
  }

  expect tips.size == tab.count(css("[data-tip]")) and tips.size >= 6
}
