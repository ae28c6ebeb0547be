import test_tabs { css, open_tab, role, wait }
import ./page_helpers { finish_trips, open_house }

with test_tabs

test "the address chooses the house" {
  walls = open_tab("/?house=7").attribute(css(".walls"), "d")
  expect open_tab("/?house=7").attribute(css(".walls"), "d") == walls
  tab = open_tab("/?house=8")
  expect tab.is_visible("8 Crooked Lane") and tab.attribute(css(".walls"), "d") != walls
}

test "an address that isn't on the street gives the first house" {
  for address in ["/", "/?house=0", "/?house=1000", "/?house=soup"] {
    expect open_tab(address).is_visible("21 Crooked Lane")
  }
}

test "pressing things at random breaks nothing" {
  set_time_limit(3m)
  open_tab("/").run_random_steps(40)
}

test "after a redo or a move, the page shows just what a new visitor to that house sees" {
  set_time_limit(2m)
  tab = open_house(13)
  key = each("left", "up", "right")
  tab.key_down(key)
  wait(1s)
  tab.key_up(key)
  tab.click(each("Show me how", "Grandma, steer"))
  wait(100ms)
  tab.click(each("Redo this trip", "Another house"))
  shown = tab.screen()
  fresh = open_tab(tab.address())
  fresh.click("Mute")
  expect shown == fresh.screen()
  expect tab.count(css(".plan *")) == fresh.count(css(".plan *"))
}

test "Tab shows every tooltip that the mouse can" {
  set_time_limit(2m)
  tab = open_house(13)
  finish_trips(tab, 1)
  tab.focus("Unmute")
  var tips = Set<Text>()
  for _ in 0..tab.count(css("button, [data-tip]")) {
    wait(500ms)
    for tip in tab.texts(role(:tooltip)) {
      expect tab.attribute(css(":focus"), "data-tip") == tip
      tips.add(tip)
    }

    tab.press("tab")
  }

  expect tips.size == tab.count(css("[data-tip]")) and tips.size >= 6
}
