import test_tabs { BrowserTab, becomes_true, css, open_tab, wait }
import ./builder
import ./geometry { Vector }
import ./helpers { dinner_at }
import ./page_helpers {
  carry_to_room, finish_trips, open_house, player, point_in, points_in, position, tip, uncle,
}

with test_tabs

test "Grandma shows a way without moving the table" {
  tab = open_house(13)
  start = player(tab)
  expect tab.count(css(".way")) == 0
  tab.click("Show me how")
  wait(2s)
  expect tab.count(css(".way")) == 1 and player(tab) == start
}

test "Grandma steers to the room from wherever the table has got to, even if she's asked twice" {
  tab = open_house(13)
  tab.key_down("right")
  wait(2s)
  tab.key_up("right")
  tab.click("Grandma, steer")
  wait(300ms)
  tab.click("Grandma, steer")
  expect becomes_true(20s, () => tab.count(css(".elbow-room")) == 1)
  expect becomes_true(20s, () => tab.is_disabled("Redo this trip"))
  home = builder.build(13)
  expect home.kind_at(player(tab)) == :dining_room and home.kind_at(uncle(tab)) == :dining_room
}

test "a key takes over from Grandma, and her way stays on the floor" {
  tab = open_house(13)
  tab.click("Grandma, steer")
  wait(300ms)
  tab.key_down("up")
  wait(50ms)
  tab.key_up("up")
  stopped = player(tab)
  wait(2s)
  expect player(tab) == stopped and tab.count(css(".way")) == 1
}

test "redoing a trip puts the table back, wipes its scuffs, and stops Grandma" {
  tab = open_house(13)
  start = player(tab)
  tab.key_down("left")
  wait(600ms)
  tab.click("Grandma, steer")
  wait(300ms)
  expect tab.count(css(".scuff")) > 0
  tab.click("Redo this trip")
  wait(2s)
  expect player(tab) == start and tab.count(css(".scuff")) == 0 and tab.count(css(".way")) == 0
}

test "Grandma's dots run from the player's hands to the room, and are gone by the next request" {
  set_time_limit(2m)
  tab = open_house(13)
  tab.click("Show me how")
  wait(100ms)
  path = tab.attribute(css(".way"), "d") else panic("the way has no path")
  dots = path[1..].split('L').list().map(pair => point_in(pair))
  expect dots[0].distance_to(player(tab)).is_near(16.0, 0.2)
  expect builder.build(13).kind_at(dots[dots.size - 1]) == :dining_room
  carry_to_room(tab)
  wait(2s)
  expect tab.is_visible("Ding dong!") and tab.count(css(".way")) == 0
}

test "the evening opens with Grandma asking for the dining room" {
  expect open_house(13).texts(css(".request q"))
    == ["We’ll eat in the dining room, dears. Like civilized people."]
}

// The search finds no way on from the corner where this leaves the table.
fn open_with_table_wedged() -> BrowserTab {
  tab = open_house(19)
  finish_trips(tab, 1)
  tab.key_down("up")
  tab.key_down("right")
  wait(5s)
  tab.key_up("up")
  tab.key_up("right")
  tab
}

test "Grandma says so when she finds no way, and knows one once the trip is redone" {
  set_time_limit(3m)
  tab = open_with_table_wedged()
  stuck = player(tab)
  tab.click(each("Show me how", "Grandma, steer"))
  wait(2s)
  expect tip(tab)
    == "Grandma can’t see a way from here. She knows one from where you set off, if you redo this trip."
  expect player(tab) == stuck and tab.count(css(".way")) == 0

  tab.click("Redo this trip")
  expect tip(tab).starts_with("You’re in red.")
  carry_to_room(tab)
}

test "once you steer again, Grandma no longer says that there's no way from here" {
  set_time_limit(3m)
  tab = open_with_table_wedged()
  tab.click("Show me how")
  expect becomes_true(2s, () => tip(tab).starts_with("Grandma can’t see a way"))
  tab.key_down("left")
  wait(200ms)
  expect tip(tab).starts_with("You’re in red.")
}

test "the tip explains Grandma's dots, and then the dashed line" {
  tab = open_house(13)
  expect tip(tab).starts_with("You’re in red.") and tab.count(css(".elbow-room")) == 0
  tab.click("Show me how")
  expect becomes_true(2s, () => tip(tab).starts_with("The purple dots"))
  tab.click("Grandma, steer")
  expect becomes_true(20s, () => tab.count(css(".elbow-room")) == 1)
  expect tip(tab).starts_with("Nearly!")
  expect becomes_true(20s, () => tab.is_visible("The table is down."))
  expect tab.count(css(".elbow-room")) == 0
}

test "Grandma's answer is dropped if you steer, redo the trip or leave while she's thinking" {
  tab = open_house(13)
  tab.click("Grandma, steer")
  expect tip(tab) == "Grandma is sizing it up…"
  interruption = each("right", "Redo this trip", "Another house")
  if interruption == "right" { tab.press(interruption) } else { tab.click(interruption) }
  stopped = player(tab)
  wait(1s)
  expect tip(tab).starts_with("You’re in red.")
  expect player(tab) == stopped and tab.count(css(".way")) == 0
}

test "each doorbell names the two who are seated, and second thoughts are only for a room that's been tried" {
  set_time_limit(5m)
  played = dinner_at(1)
  rooms = played.trips().map(trip => trip.to)
  expect 1 < Set.of(rooms).size < rooms.size
  tab = open_house(1)
  tab.set_frame_rate(10)
  for leaves in 1..rooms.size {
    carry_to_room(tab)
    wait(2s)
    (first, second) =
      (played.guests[2 * leaves + 2].relative, played.guests[2 * leaves + 3].relative)
    expect tab.texts(css(".request > p"))[0]
      .starts_with("{first.title} and {second.title} are here")
    expect tab.texts(css(".request strong")) == [rooms[leaves].title]
    expect tab.has_text(css(".request q"), "we had it right before")
      == rooms[..leaves].has(rooms[leaves])
  }
}

test "a ghost of the table goes along Grandma's dots" {
  tab = open_house(13)
  tab.click("Show me how")
  var reached = 0
  for _ in 0..3 {
    wait(200ms)
    ghost = position(tab, css(".way ~ circle"))
    dot = points_in(tab, css(".way")).find(ghost) else panic("the ghost has left the dots")
    expect dot > reached
    reached = dot
  }
}

test "Grandma isn't stumped where she has steered the table herself" {
  set_time_limit(5m)
  tab = open_house(15)
  finish_trips(tab, 5)

  // The search finds nothing from several places on this trip's way.
  while not tab.is_visible("The table is down.") {
    tab.click("Grandma, steer")
    wait(400ms)
    expect not tip(tab).starts_with("Grandma can’t see a way")
  }
}

test "wherever she began, and whenever she's asked again, Grandma gives the rest of the same way" {
  set_time_limit(3m)
  tab = open_house(each(1..=4))
  tab.set_frame_rate(10)
  detour = each("none", "up", "down", "left", "right")
  if detour != "none" {
    tab.key_down(detour)
    wait(400ms)
    tab.key_up(detour)
  }

  for pause in [100ms, 300ms, 500ms] {
    if tab.is_disabled("Grandma, steer") { return }
    dots = dots_after(tab, "Grandma, steer")
    wait(pause)
    if tab.is_disabled("Show me how") { return }
    rest = dots_after(tab, "Show me how")
    expect rest.size <= dots.size and rest == dots[dots.size - rest.size..]
    expect rest[0].distance_to(player(tab)).is_near(16.0, 0.2)
  }
}

fn dots_after(tab: BrowserTab, button: Str) -> List<Vector> {
  tab.click(button)
  expect becomes_true(2s, () => tab.count(css(".way")) == 1)
  points_in(tab, css(".way"))
}

data Slow {}

Slow is game.Pace {
  fn shortest_pause(self) -> Duration { 5s }
}

test "after two seconds of each long pause, the family is said to be still deciding"
    with game.Pace = Slow {} {
  set_time_limit(2m)
  tab = open_house(21)
  tab.set_frame_rate(10)
  for room in ["parlor", "conservatory"] {
    carry_to_room(tab)
    wait(1800ms)
    expect tab.texts(css(".request > p")) == ["Everybody listens for the door."]
    wait(300ms)
    expect tab.texts(css(".request > p")) == ["The family is still deciding…"]
    wait(3s)
    expect tab.texts(css(".request strong")) == [room]
  }
}
