// Backing up a meter, as the page shows it. evening/backing_up.tests has its rules.
import test_tabs { BrowserTab, becomes_true, css, wait }
import ./helpers { east, evening_at, keep_pushing }
import ./page_helpers {
  dine, expect_same_points, figures, go_right, hold_until_down, line, open_house, places, player,
  points_in, score, tap_key,
}

with test_tabs

const button = "Back up a meter"

fn scuffs_on_plan(tab: BrowserTab) -> Int { tab.count(css(".scuff")) }

test "backing up can be repeated as far as the start, and doesn't cost the star" {
  set_time_limit(2m)
  tab = open_house(832)
  expect tab.is_disabled(button)
  start = places(tab)
  after_10 = go_right(tab, 10)
  expect go_right(tab, 20) != after_10
  tab.click(button)
  expect places(tab) == after_10
  tab.click(button)
  expect places(tab) == start and tab.is_disabled(button)
  hold_until_down(tab, "right")
  expect score(tab) == "0, 1, 1" and tab.is_disabled(button)
}

test "backing up wipes a meter's scuffs, and the same steering leaves them again" {
  set_time_limit(5m)
  tab = open_house(14)
  tap_key(tab, "right", 85)
  expect score(tab) == "3, 1, 0" and scuffs_on_plan(tab) == 3
  expect line(tab) == "Over par. Back up, or redo this trip, for a star."
  tab.click(button)
  expect score(tab) == "1, 1, 0" and scuffs_on_plan(tab) == 1
  expect line(tab) == "Finish at or under Grandma’s par for a star."
  tab.click(button)
  expect score(tab) == "0, 1, 0" and scuffs_on_plan(tab) == 0
  hold_until_down(tab, "right")
  expect score(tab) == "3, 1, 0" and line(tab) == "No star: 2 scuffs over par."
  dine(tab)
  expect tab.texts(css(".trips small"))[0] == "6.1 m, 3 scuffs"
}

test "a scuff from the step that brought the table there stays, and one from the next goes" {
  set_time_limit(2m)
  tab = open_house(14)
  tap_key(tab, "right", 70)
  expect scuffs_on_plan(tab) == 1
  tab.press("right")
  expect scuffs_on_plan(tab) == 2
  (taps, scuffs) = each((91, 2), (90, 1))
  tap_key(tab, "right", taps - 71)
  tab.click(button)
  expect score(tab) == "{scuffs}, 1, 0" and scuffs_on_plan(tab) == scuffs
}

test "a push that doesn't move the table isn't one of the meter's moves" {
  set_time_limit(2m)
  tab = open_house(21)
  after_126 = go_right(tab, 126)
  after_146 = go_right(tab, 20)
  expect go_right(tab, 30) == after_146 and scuffs_on_plan(tab) == 2
  tab.click(button)
  expect places(tab) == after_126 and scuffs_on_plan(tab) == 1
}

test "a way stays shown, and a detour that's taken back isn't in the score or the picture" {
  set_time_limit(5m)
  tab = open_house(24)
  tab.click("Show me how")
  wait(500ms)
  way = points_in(tab, css(".way"))
  after_20 = go_right(tab, 20)
  tap_key(tab, "right", 10)
  tap_key(tab, "up", 80)
  expect score(tab) == "1, 0, 0"
  tab.click(button)
  expect places(tab) == after_20 and score(tab) == "0, 0, 0" and points_in(tab, css(".way")) == way
  hold_until_down(tab, "right")
  expect score(tab) == "0, 0, 1"
  dine(tab)
  expect tab.texts(css(".trips small"))[0] == "4.5 m, 0 scuffs"
  expect tab.texts(css(".caption")) == ["6 leaves · 112 meters walked · 23 scuffs · 1 of 7 stars"]

  var straight = evening_at(24)
  keep_pushing(edit straight, east, times: 500)
  spines = ([straight.trip.request.start] + straight.trip.path).map(table => table.top().spine)
  expect_same_points(
    points_in(tab, css(":nth-child(1 of .sweep) .swept")),
    spines.flat_map(spine => [spine.from, spine.to]),
  )
}

test "a later trip backs up to where the doorbell found it, and to the line about the last trip" {
  set_time_limit(2m)
  tab = open_house(14)
  hold_until_down(tab, "right")
  expect becomes_true(10s, () => tab.is_visible("Ding dong!"))
  last_line = "The last trip got no star: 2 scuffs over par."
  expect line(tab) == last_line and tab.is_disabled(button)
  start = places(tab)
  tap_key(tab, "left", 5)
  expect line(tab) == "Finish at or under Grandma’s par for a star." and places(tab) != start
  tab.click(button)
  expect places(tab) == start and figures(tab) == "1, 6, 1.54 m, 3" and scuffs_on_plan(tab) == 3
  expect line(tab) == last_line and tab.is_disabled(button)
}

test "backing up stops Grandma, and her help only goes with the last of her steps" {
  tab = open_house(24)
  after_25 = go_right(tab, 25)
  tab.click("Grandma, steer")
  expect becomes_true(10s, () => player(tab).distance_to(after_25[1]) > 110.0)
  tab.click(button)
  stopped = places(tab)
  wait(1s)
  expect places(tab) == stopped and tab.count(css(".way")) == 1
  expect line(tab) == "Grandma has helped, so this trip gets no star."
  is_helped = each(true, false)
  if not is_helped { tab.click(button) }
  hold_until_down(tab, "right")
  expect line(tab)
    == if is_helped { "No star: Grandma helped." } else { "A star! You matched Grandma’s par." }
}

test "a trip that was backed up comes back after a reload as it ended" {
  tab = open_house(14)
  tap_key(tab, "right", 85)
  tab.click(button)
  hold_until_down(tab, "right")
  (down, shown) = (places(tab), figures(tab))
  tab.reload()
  expect places(tab) == down and figures(tab) == shown and score(tab) == "3, 1, 0"
}

test "Backspace backs up once for each press, however long it's held" {
  tab = open_house(832)
  after_10 = go_right(tab, 10)
  after_30 = go_right(tab, 20)
  tap_key(tab, "right", 20)
  tab.key_down("backspace")
  for _ in 0..40 {
    wait(50ms)
    tab.key_repeat("backspace")
  }

  tab.key_up("backspace")
  expect places(tab) == after_30
  tab.press("backspace")
  expect places(tab) == after_10
}

test "after Backspace, the table waits for a new press of the key that's held" {
  tab = open_house(832)
  tab.key_down("right")
  wait(500ms)
  reached = player(tab)
  tab.press("backspace")
  stopped = places(tab)
  expect player(tab).x < reached.x - 50.0
  for _ in 0..20 {
    tab.key_repeat("right")
    wait(50ms)
  }

  expect places(tab) == stopped
  tab.key_up("right")
  expect go_right(tab, 1) != stopped
}

test "after Backspace, the table waits for a new press of the mouse" {
  tab = open_house(832)
  tab.point_at(css(".plan"), 900.0, player(tab).y)
  tab.pointer_down()
  wait(500ms)
  tab.press("backspace")
  stopped = places(tab)
  tab.point_at(css(".plan"), 800.0, player(tab).y)
  wait(1s)
  expect places(tab) == stopped
  tab.pointer_up()
  tab.pointer_down()
  expect places(tab) != stopped
}

test "Backspace does nothing while the button is disabled, and so doesn't stop Grandma thinking" {
  tab = open_house(24)
  tab.set_frame_rate(10)
  tab.click("Grandma, steer")
  tab.press("backspace")
  expect becomes_true(60s, () => tab.is_visible("The table is down."))
  down = places(tab)
  tab.press("backspace")
  expect places(tab) == down
  expect becomes_true(10s, () => tab.is_visible("Ding dong!"))
}

test "Backspace doesn't back up behind the book, or behind the question about leaving" {
  set_time_limit(2m)
  tab = open_house(14)
  hold_until_down(tab, "right")
  wait(2s)
  tap_key(tab, "left", 5)
  moved = places(tab)
  (opener, closer) = each(("Book of houses", "Close"), ("Another house", "Stay"))
  tab.click(opener)
  tab.press("backspace")
  tab.click(closer)
  expect places(tab) == moved
  tab.press("backspace")
  expect places(tab) != moved
}

test "Backspace rubs out a digit in the book's field" {
  tab = open_house(14)
  moved = go_right(tab, 5)
  tab.click("Book of houses")
  tab.type(css(".book input"), "832")
  tab.press("backspace")
  expect tab.value(css(".book input")) == "83" and places(tab) == moved
}
