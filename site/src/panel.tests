import test_tabs { becomes_true, css, open_tab, wait }
import ./builder
import ./page_helpers { carry_to_room, open_house, player, point_in, uncle }

with test_tabs

test "Grandma shows a way without moving the table" {
  tab = open_house(13)
  start = player(tab)
  expect tab.count(css(".way")) == 0
  tab.click("Show me how")
  wait(2s)
  expect tab.count(css(".way")) == 1 and player(tab) == start
}

test "Grandma steers to the room from wherever the table has got to, even if she's asked twice" {
  tab = open_house(13)
  tab.key_down("right")
  wait(2s)
  tab.key_up("right")
  tab.click("Grandma, steer")
  wait(300ms)
  tab.click("Grandma, steer")
  expect becomes_true(20s, () => tab.count(css(".elbow-room")) == 1)
  expect becomes_true(20s, () => tab.is_disabled("Redo this trip"))
  home = builder.build(13)
  expect home.kind_at(player(tab)) == :dining_room and home.kind_at(uncle(tab)) == :dining_room
}

test "a key takes over from Grandma, and her way stays on the floor" {
  tab = open_house(13)
  tab.click("Grandma, steer")
  wait(300ms)
  tab.key_down("up")
  wait(50ms)
  tab.key_up("up")
  stopped = player(tab)
  wait(2s)
  expect player(tab) == stopped and tab.count(css(".way")) == 1
}

test "redoing a trip puts the table back, wipes its scuffs, and stops Grandma" {
  tab = open_house(13)
  start = player(tab)
  tab.key_down("left")
  wait(600ms)
  tab.click("Grandma, steer")
  wait(300ms)
  expect tab.count(css(".scuff")) > 0
  tab.click("Redo this trip")
  wait(2s)
  expect player(tab) == start and tab.count(css(".scuff")) == 0 and tab.count(css(".way")) == 0
}

test "Grandma's dots run from the player's hands to the room, and are gone by the next request" {
  set_time_limit(2m)
  tab = open_house(13)
  tab.click("Show me how")
  wait(100ms)
  path = tab.attribute(css(".way"), "d") else panic("the way has no path")
  dots = path[1..].split('L').list().map(pair => point_in(pair))
  expect dots[0].distance_to(player(tab)).is_near(16.0, 0.2)
  expect builder.build(13).kind_at(dots[dots.size - 1]) == :dining_room
  carry_to_room(tab)
  wait(2s)
  expect tab.is_visible("Ding dong!") and tab.count(css(".way")) == 0
}

test "the evening opens with Grandma asking for the dining room" {
  expect open_house(13).texts(css(".request q"))
    == ["We’ll eat in the dining room, dears. Like civilized people."]
}
