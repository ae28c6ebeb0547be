// Which of her ways Grandma remembers, as the page shows it.
import test_tabs { BrowserTab, css, wait }
import ./geometry { Vector }
import ./page_helpers { carry_to_room, finish_trips, line, open_house, player, points_in, score }

with test_tabs

// Her dots, which are empty if she can't see a way.
fn ask(tab: BrowserTab) -> List<Vector> {
  tab.click("Show me how")
  wait(100ms)
  is_stumped = tab.has_text(css(".tip"), "Grandma can’t see a way")
  if is_stumped { [] } else { points_in(tab, css(".way")) }
}

test "Grandma still knows her way after she has been stumped beside it" {
  set_time_limit(5m)
  tab = open_house(14)
  finish_trips(tab, 5)
  tab.set_frame_rate(60)
  tab.click("Grandma, steer")
  wait(2s)
  tab.press("backspace")
  (spot, dots) = (player(tab), points_in(tab, css(".way")))
  expect spot.distance_to(Vector(253.0, 975.0)) < 15.0
  for _ in 0..10 {
    tab.press("up")
    tab.press("down")
  }

  expect ask(tab).is_empty()
  tab.press("backspace")
  rest = ask(tab)
  expect player(tab) == spot and not rest.is_empty() and rest == dots[dots.size - rest.size..]
  carry_to_room(tab)
  expect score(tab) == "11, 11, 0" and line(tab) == "No star: Grandma helped."
}
