import test_tabs { becomes_true, css, open_blank_tab, open_tab, wait }
import ./page_helpers { open_house, player, uncle }

with test_tabs

test "the table moves while a key is held, with the uncle at its other end" {
  tab = open_house(13)
  start = player(tab)
  key = each("right", "d")
  tab.key_down(key)
  wait(1s)
  tab.key_up(key)
  stopped = player(tab)
  expect 180.0 < stopped.x - start.x < 300.0 and stopped.y.is_near(start.y, 2.0)
  expect stopped.distance_to(uncle(tab)).is_near(114.0 + 2.0 * 16.0, 0.2)
  wait(1s)
  expect player(tab) == stopped
}

test "opposite keys cancel out, and the browser's own shortcuts don't steer" {
  tab = open_house(13)
  tab.key_down("right")
  tab.key_down("left")
  start = player(tab)
  tab.key_down("ctrl")
  tab.key_down("s")
  wait(1s)
  expect player(tab) == start
}

test "the player walks to the pointer only while it's held down" {
  tab = open_house(13)
  start = player(tab)
  tab.point_at(css(".plan"), 600.0, start.y)
  wait(1s)
  expect player(tab) == start
  tab.pointer_down()
  wait(3s)
  arrived = player(tab)
  expect arrived.distance_to(Vector(616.0, start.y)) < 10.0
  tab.pointer_up()
  tab.point_at(css(".plan"), 800.0, start.y)
  wait(1s)
  expect player(tab) == arrived
}

test "a drag that's still held when the doorbell rings doesn't barge off with the longer table" {
  set_time_limit(2m)
  tab = open_house(13)
  tab.point_at(css(".plan"), 260.0, 900.0)
  tab.pointer_down()
  expect becomes_true(10s, () => tab.is_visible("Ding dong!"))
  start = player(tab)
  tab.point_at(css(".plan"), 100.0, 1100.0)
  wait(500ms)
  expect player(tab) == start
}

test "a finger steers from wherever it's put down" {
  tab = open_blank_tab()
  tab.add_touch_screen()
  tab.visit("/?house=13")
  start = player(tab)
  tab.finger_down(css(".plan"), 1200.0, 1000.0)
  wait(1s)
  expect player(tab) == start
  tab.finger_move(css(".plan"), 1400.0, 1000.0)
  wait(2s)
  expect player(tab).distance_to(start + Vector(200.0, 0.0)) < 10.0
}

test "backing into the front door leaves a scuff on it" {
  tab = open_house(13)
  expect tab.count(css(".scuff")) == 0
  tab.key_down("left")
  wait(600ms)
  expect tab.count(css(".scuff")) == 1
}
