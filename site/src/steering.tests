import test_tabs { BrowserTab, becomes_true, css, wait }
import ./page_helpers {
  carry_to_room, facing, finish_trips, line, open_house, open_on_touch_screen, player, position,
  score, tap_key, uncle,
}

with test_tabs

test "the table moves while a key is held, with the uncle at its other end" {
  tab = open_house(13)
  start = player(tab)
  key = each("right", "d")
  tab.key_down(key)
  wait(1s)
  tab.key_up(key)
  stopped = player(tab)
  expect 180.0 < stopped.x - start.x < 300.0 and stopped.y.is_near(start.y, 2.0)
  expect stopped.distance_to(uncle(tab)).is_near(114.0 + 2.0 * 16.0, 0.2)
  wait(1s)
  expect player(tab) == stopped
}

test "a tap that's over before the next frame still makes a push" {
  tab = open_house(13)
  start = front(tab)
  tab.press("right")
  wait(1s)
  expect front(tab).distance_to(start + Vector(5.0, 0.0)) < 0.2
}

test "each tap makes one push, wherever it falls between frames" {
  tab = open_house(13)
  tab.set_frame_rate(each(4, 60))
  for pause in [0ms, 0ms, 5ms, 16ms, 40ms, 300ms] {
    for (key, move) in [("right", Vector(5.0, 0.0)), ("s", Vector(0.0, 5.0))] {
      start = front(tab)
      tab.press(key)
      wait(pause)
      expect front(tab).distance_to(start + move) < 0.2
    }
  }
}

test "opposite keys cancel out, and the browser's own shortcuts don't steer" {
  tab = open_house(13)
  tab.key_down("right")
  tab.key_down("left")
  start = player(tab)
  tab.key_down("ctrl")
  tab.key_down("s")
  wait(1s)
  expect player(tab) == start
}

test "the player walks to the pointer only while it's held down" {
  tab = open_house(13)
  start = player(tab)
  tab.point_at(css(".plan"), 600.0, start.y)
  wait(1s)
  expect player(tab) == start
  tab.pointer_down()
  wait(3s)
  arrived = player(tab)
  expect arrived.distance_to(Vector(616.0, start.y)) < 10.0
  tab.pointer_up()
  tab.point_at(css(".plan"), 800.0, start.y)
  wait(1s)
  expect player(tab) == arrived
}

test "a key outranks the pointer, which takes over with no new press once the key is let go" {
  tab = open_house(832)
  start = player(tab)
  tab.point_at(css(".plan"), 900.0, start.y)
  tab.key_down("left")
  tab.pointer_down()
  wait(200ms)
  turned_at = player(tab)
  expect turned_at.x < start.x - 10.0
  tab.key_up("left")
  wait(500ms)
  expect player(tab).x > turned_at.x + 50.0
}

test "the player comes to rest when the pointer is just out of reach, beside a wall" {
  set_time_limit(2m)
  tab = open_house(11)
  tab.point_at(css(".plan"), 96.0, 427.0)
  tab.pointer_down()
  wait(3s)
  stopped = player(tab)
  for _ in 0..5 {
    wait(20ms)
    expect player(tab) == stopped
  }
}

test "a drag that's still held when the doorbell rings doesn't barge off with the longer table" {
  set_time_limit(2m)
  tab = open_house(13)
  tab.point_at(css(".plan"), 260.0, 900.0)
  tab.pointer_down()
  expect becomes_true(10s, () => tab.is_visible("Ding dong!"))
  start = player(tab)
  tab.point_at(css(".plan"), 100.0, 1100.0)
  wait(500ms)
  expect player(tab) == start
}

test "a key that's still held when the doorbell rings doesn't barge off, though it repeats" {
  set_time_limit(2m)
  tab = open_house(13)
  tab.key_down("down")
  expect becomes_true(10s, () => tab.is_visible("The table is down."))
  scuffs = tab.count(css(".scuff"))
  tab.key_repeat("down")
  expect becomes_true(10s, () => tab.is_visible("Ding dong!"))
  start = player(tab)
  wait(2s)
  expect player(tab) == start and tab.count(css(".scuff")) == scuffs
}

test "a finger steers from wherever it's put down" {
  tab = open_on_touch_screen(13)
  start = player(tab)
  tab.finger_down(css(".plan"), 1200.0, 1000.0)
  wait(1s)
  expect player(tab) == start
  tab.finger_move(css(".plan"), 1400.0, 1000.0)
  wait(2s)
  expect player(tab).distance_to(start + Vector(200.0, 0.0)) < 10.0
}

test "backing into the front door leaves a scuff on it" {
  tab = open_house(13)
  expect tab.count(css(".scuff")) == 0
  tab.key_down("left")
  wait(600ms)
  expect tab.count(css(".scuff")) == 1
}

test "each key steers its own way, and two together steer between them" {
  tab = open_house(13)
  pushes: List<(Text, F64, F64)> = [
    ("up", 0.0, -1.0), ("down", 0.0, 1.0), ("left", -1.0, 0.0), ("right", 1.0, 0.0),
    ("w", 0.0, -1.0), ("s", 0.0, 1.0), ("a", -1.0, 0.0), ("d", 1.0, 0.0),
    ("up d", 1.0, -1.0), ("s left", -1.0, 1.0),
  ]
  for (keys, x, y) in pushes {
    for key in keys.words() { tab.key_down(key) }

    // The first key has a push to itself before the second goes down.
    start = front(tab)
    wait(100ms)
    for key in keys.words() { tab.key_up(key) }
    expect (front(tab) - start).unit().distance_to(Vector(x, y).unit()) < 0.02
    tab.click("Redo this trip")
  }
}

// Where the player holds a table that has no leaves.
fn front(tab: BrowserTab) -> Vector {
  position(tab, css(".carried")) + facing(tab, css(".carried")) * 57.0
}

test "pressing Command lets go of the keys, since a Mac won't say when they come up" {
  tab = open_house(13)
  tab.key_down("right")
  wait(200ms)
  tab.key_down("meta")
  stopped = player(tab)
  wait(1s)
  expect player(tab) == stopped
}

test "switching to another tab lets go of the keys" {
  tab = open_house(13)
  tab.key_down("right")
  wait(200ms)
  tab.hide()
  tab.show()
  stopped = player(tab)
  wait(1s)
  expect player(tab) == stopped
}

test "a second finger neither steers nor lets go for the first, and a canceled touch stops" {
  tab = open_on_touch_screen(13)
  start = player(tab)
  tab.finger_down(css(".plan"), 1200.0, 1000.0)
  tab.finger_down(css(".plan"), 600.0, 200.0, finger: 2)
  tab.finger_move(css(".plan"), 900.0, 200.0, finger: 2)
  wait(500ms)
  expect player(tab) == start
  tab.finger_up(finger: 2)
  tab.finger_move(css(".plan"), 1500.0, 1000.0)
  wait(300ms)
  tab.cancel_touch()
  stopped = player(tab)
  expect 20.0 < stopped.x - start.x < 100.0
  wait(1s)
  expect player(tab) == stopped
}

type Hold = key | mouse

fn begin_holding(tab: BrowserTab, how: Hold) {
  match how {
    :key => tab.key_down("down")
    :mouse => {
      tab.point_at(css(".plan"), 260.0, 1100.0)
      tab.pointer_down()
    }
  }
}

// A key that's held repeats, as it does on a real keyboard.
fn expect_to_wait_for_new_press(tab: BrowserTab, how: Hold) {
  start = player(tab)
  for _ in 0..5 {
    if how == :key { tab.key_repeat("down") }
    wait(50ms)
  }

  expect player(tab) == start
  if how == :key { tab.key_up("down") } else { tab.pointer_up() }
  begin_holding(tab, how)
  wait(100ms)
  expect player(tab) != start
}

test "after a doorbell the table waits for a new press, whatever was held, and since whenever" {
  set_time_limit(2m)
  tab = open_house(13)
  how = each(Hold.key, Hold.mouse)
  is_pressed_during_pause = each(false, true)
  if is_pressed_during_pause { carry_to_room(tab) }
  begin_holding(tab, how)
  expect becomes_true(10s, () => tab.is_visible("Ding dong!"))
  expect_to_wait_for_new_press(tab, how)
}

test "after a button begins a trip, the table waits for a new press" {
  tab = open_house(13)
  begin_holding(tab, :key)
  wait(100ms)
  tab.click(each("Redo this trip", "Another house"))
  expect_to_wait_for_new_press(tab, :key)
}

// Puts a finger on the middle of the plan, and says where that is in the window.
fn put_finger_down(tab: BrowserTab) -> Vector {
  (plan, page) = (tab.bounding_box(css(".plan")), tab.bounding_box(css("html")))
  spot = Vector(plan.x + plan.width / 2.0, plan.y + plan.height / 2.0)
  tab.finger_down(css("html"), spot.x, spot.y - page.y)
  spot
}

// Drags across the window in a fifth of a second, and holds still for a second.
fn drag_finger(tab: BrowserTab, from: Vector, to: Vector) {
  for part in 1..=5 {
    spot = from.toward(to, F64(part) / 5.0)
    tab.finger_move(css("html"), spot.x, spot.y - tab.bounding_box(css("html")).y)
    wait(40ms)
  }

  wait(1s)
}

test "on a narrow phone, a trip's first step doesn't turn the table off the finger's line" {
  set_time_limit(2m)
  tab = open_on_touch_screen(14, width: 300, height: 700)
  finish_trips(tab, 1)
  tab.set_frame_rate(60)
  tab.scroll_by(css("html"), 0.0, -700.0)
  expect player(tab).distance_to(Vector(884.0, 768.0)) < 1.0
  spot = put_finger_down(tab)
  drag_finger(tab, spot, spot + Vector(-20.0, 0.0))
  expect player(tab).distance_to(Vector(758.0, 768.0)) < 15.0 and score(tab).starts_with("0, ")
}

test "on a narrow phone, going over par doesn't turn the table off the finger's line" {
  set_time_limit(2m)
  tab = open_on_touch_screen(14, width: 312, height: 700)
  tap_key(tab, "right", 70)
  spot = put_finger_down(tab)
  drag_finger(tab, spot, spot + Vector(20.0, 0.0))
  expect line(tab).starts_with("Over par.")
  expect player(tab).distance_to(Vector(726.0, 809.0)) < 15.0
}

type Shift = scroll | resize

test "in any window, and whatever shifts the plan, the front is led by the finger's moves alone" {
  set_time_limit(5m)
  (width, height, shift) = each(
    (300, 700, Shift.scroll),
    (390, 700, Shift.resize),
    (360, 320, Shift.scroll),
    (700, 390, Shift.resize),
  )
  tab = open_on_touch_screen(14, width: width, height: height)
  tab.set_frame_rate(10)
  tab.scroll_by(css("html"), 0.0, max(tab.bounding_box(css(".plan")).y - 60.0, 0.0))
  var spot = put_finger_down(tab)
  var led_to = leash_end(tab)
  for i, move in [Vector(8.0, 0.0), Vector(0.0, -6.0), Vector(-12.0, 3.0), Vector(0.0, 5.0)] {
    plan = tab.bounding_box(css(".plan"))
    match shift {
      :scroll => tab.scroll_by(css("html"), 0.0, -10.0)
      :resize => tab.resize(width + 10 * (i + 1), height)
    }

    expect tab.bounding_box(css(".plan")) != plan
    drag_finger(tab, spot, spot + move)
    spot += move

    // The plan is 20 meters wide.
    led_to += move * (2000.0 / tab.bounding_box(css(".plan")).width)
    expect leash_end(tab).distance_to(led_to) < 1.0
  }
}

fn leash_end(tab: BrowserTab) -> Vector { position(tab, css(".leash circle")) }
