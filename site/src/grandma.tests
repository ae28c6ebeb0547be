// Grandma as the page shows her: asking her, stopping her, and which of her ways she remembers.
import random
import test_tabs { BrowserTab, becomes_true, css, wait }
import ./builder
import ./dining_table { Table }
import ./geometry { Vector }
import ./helpers { east, evening_at, keep_pushing, north, south, west }
import ./page_helpers {
  carry_to_room, expect_same_points, finish_trips, go_right, line, open_house, places, player,
  point_in, points_in, position, score, tap_key, tip, uncle,
}
import ./walking { Direction }

with test_tabs

test "Grandma shows a way without moving the table" {
  tab = open_house(13)
  start = player(tab)
  expect tab.count(css(".way")) == 0
  tab.click("Show me how")
  wait(2s)
  expect tab.count(css(".way")) == 1 and player(tab) == start
}

test "Grandma steers to the room from wherever the table has got to, even if she's asked twice" {
  tab = open_house(13)
  tab.key_down("right")
  wait(2s)
  tab.key_up("right")
  tab.click("Grandma, steer")
  wait(300ms)
  tab.click("Grandma, steer")
  expect becomes_true(20s, () => tab.count(css(".elbow-room")) == 1)
  expect becomes_true(20s, () => tab.is_disabled("Redo this trip"))
  home = builder.build(13)
  expect home.kind_at(player(tab)) == :dining_room and home.kind_at(uncle(tab)) == :dining_room
}

test "a key takes over from Grandma, and her way stays on the floor" {
  tab = open_house(13)
  tab.click("Grandma, steer")
  wait(300ms)
  tab.key_down("up")
  wait(50ms)
  tab.key_up("up")
  stopped = player(tab)
  wait(2s)
  expect player(tab) == stopped and tab.count(css(".way")) == 1
}

test "redoing a trip puts the table back, wipes its scuffs, and stops Grandma" {
  tab = open_house(13)
  start = player(tab)
  tab.key_down("left")
  wait(600ms)
  tab.click("Grandma, steer")
  wait(300ms)
  expect tab.count(css(".scuff")) > 0
  tab.click("Redo this trip")
  wait(2s)
  expect player(tab) == start and tab.count(css(".scuff")) == 0 and tab.count(css(".way")) == 0
}

test "Grandma's dots run from the player's hands to the room, and are gone by the next request" {
  set_time_limit(2m)
  tab = open_house(13)
  tab.click("Show me how")
  wait(100ms)
  path = tab.attribute(css(".way"), "d") else panic("the way has no path")
  dots = path[1..].split('L').list().map(pair => point_in(pair))
  expect dots[0].distance_to(player(tab)).is_near(16.0, 0.2)
  expect builder.build(13).kind_at(dots[dots.size - 1]) == :dining_room
  carry_to_room(tab)
  wait(2s)
  expect tab.is_visible("Ding dong!") and tab.count(css(".way")) == 0
}

// The search finds no way on from the corner where this leaves the table.
fn open_with_table_wedged() -> BrowserTab {
  tab = open_house(19)
  finish_trips(tab, 1)
  tab.key_down("up")
  tab.key_down("right")
  wait(5s)
  tab.key_up("up")
  tab.key_up("right")
  tab
}

test "Grandma says so when she finds no way, and knows one once the trip is redone" {
  set_time_limit(3m)
  tab = open_with_table_wedged()
  stuck = player(tab)
  tab.click(each("Show me how", "Grandma, steer"))
  wait(2s)
  expect tip(tab)
    == "Grandma can’t see a way from here. She knows one from where you set off, if you redo this trip."
  expect player(tab) == stuck and tab.count(css(".way")) == 0

  tab.click("Redo this trip")
  expect tip(tab).starts_with("You’re in red.")
  carry_to_room(tab)
}

test "once you steer again, Grandma no longer says that there's no way from here" {
  set_time_limit(3m)
  tab = open_with_table_wedged()
  tab.click("Show me how")
  expect becomes_true(2s, () => tip(tab).starts_with("Grandma can’t see a way"))
  tab.key_down("left")
  wait(200ms)
  expect tip(tab).starts_with("You’re in red.")
}

test "Grandma's answer is dropped if you steer, redo the trip or leave while she's thinking" {
  tab = open_house(13)
  tab.click("Grandma, steer")
  expect tip(tab) == "Grandma is sizing it up…"
  interruption = each("right", "Redo this trip", "Another house")
  if interruption == "right" { tab.press(interruption) } else { tab.click(interruption) }
  stopped = player(tab)
  wait(1s)
  expect tip(tab).starts_with("You’re in red.")
  expect player(tab) == stopped and tab.count(css(".way")) == 0
}

test "Grandma's answer is dropped if you back up while she's thinking" {
  tab = open_house(24)
  after_5 = go_right(tab, 5)
  tap_key(tab, "right", 20)
  tab.click("Grandma, steer")
  expect tab.is_visible("Grandma is sizing it up…")
  tab.click("Back up a meter")
  wait(1s)
  expect not tab.is_visible("Grandma is sizing it up…")
  expect places(tab) == after_5 and tab.count(css(".way")) == 0
}

test "opening the book stops Grandma, whether she's thinking or steering, until she's asked again" {
  tab = open_house(21)
  tab.click("Grandma, steer")
  is_steering = each(true, false)
  if is_steering { wait(300ms) }
  tab.click("Book of houses")
  stopped = player(tab)
  wait(1s)
  tab.click("Close")
  wait(1s)
  expect player(tab) == stopped and tab.count(css(".way")) == if is_steering { 1 } else { 0 }
  expect tab.has_text(css(".score"), "Grandma has helped") == is_steering
  carry_to_room(tab)
}

test "Grandma doesn't make up for the time that the tab was hidden" {
  tab = open_house(21)
  tab.click("Grandma, steer")
  wait(200ms)
  tab.hide()
  hidden_at = player(tab)
  wait(10s)
  tab.show()
  wait(50ms)
  expect 0.0 < player(tab).distance_to(hidden_at) < 70.0
}

test "a ghost of the table goes along Grandma's dots" {
  tab = open_house(13)
  tab.click("Show me how")
  var reached = 0
  for _ in 0..3 {
    wait(200ms)
    ghost = position(tab, css(".way ~ circle"))
    dot = points_in(tab, css(".way")).find(ghost) else panic("the ghost has left the dots")
    expect dot > reached
    reached = dot
  }
}

test "Grandma isn't stumped where she has steered the table herself" {
  set_time_limit(5m)
  tab = open_house(15)
  finish_trips(tab, 5)

  // The search finds nothing from several places on this trip's way.
  while not tab.is_visible("The table is down.") {
    tab.click("Grandma, steer")
    wait(400ms)
    expect not tip(tab).starts_with("Grandma can’t see a way")
  }
}

test "wherever she began, and whenever she's asked again, Grandma gives the rest of the same way" {
  set_time_limit(3m)
  tab = open_house(each(1..=4))
  tab.set_frame_rate(10)
  detour = each("none", "up", "down", "left", "right")
  if detour != "none" {
    tab.key_down(detour)
    wait(400ms)
    tab.key_up(detour)
  }

  for pause in [100ms, 300ms, 500ms] {
    if tab.is_disabled("Grandma, steer") { return }
    dots = dots_after(tab, "Grandma, steer")
    wait(pause)
    if tab.is_disabled("Show me how") { return }
    rest = dots_after(tab, "Show me how")
    expect rest.size <= dots.size and rest == dots[dots.size - rest.size..]
    expect rest[0].distance_to(player(tab)).is_near(16.0, 0.2)
  }
}

fn dots_after(tab: BrowserTab, button: Str) -> List<Vector> {
  tab.click(button)
  expect becomes_true(2s, () => tab.count(css(".way")) == 1)
  points_in(tab, css(".way"))
}

// Her dots, which are empty if she can't see a way.
fn dots_when_asked(tab: BrowserTab) -> List<Vector> {
  tab.click("Show me how")
  wait(100ms)
  is_stumped = tip(tab).starts_with("Grandma can’t see a way")
  if is_stumped { [] } else { points_in(tab, css(".way")) }
}

test "Grandma keeps to her way though the book has been opened, and forgets it at a redo" {
  set_time_limit(2m)
  tab = open_house(22)
  expect not dots_when_asked(tab).is_empty()
  (buttons, expected) = each<(List<Text>, Text)>(
    ([], "7, 7, 0"),
    (["Book of houses", "Close"], "7, 7, 0"),
    (["Redo this trip"], "1, 7, 0"),
  )
  for button in buttons { tab.click(button) }
  tap_key(tab, "right", 7)
  carry_to_room(tab)
  expect score(tab) == expected
}

test "Grandma stays stumped beside her way until you back up, and then she still knows it" {
  set_time_limit(5m)
  tab = open_house(14)
  finish_trips(tab, 5)
  tab.set_frame_rate(60)
  tab.click("Grandma, steer")
  wait(2s)
  tab.press("backspace")
  (spot, dots) = (player(tab), points_in(tab, css(".way")))
  expect spot.distance_to(Vector(253.0, 975.0)) < 15.0
  for _ in 0..10 {
    tab.press("up")
    tab.press("down")
  }

  expect dots_when_asked(tab).is_empty()
  tab.click("Book of houses")
  tab.click("Close")
  expect tip(tab).starts_with("Grandma can’t see a way")
  tab.press("backspace")
  expect tip(tab).starts_with("You’re in red") and tab.count(css(".way")) == 0
  rest = dots_when_asked(tab)
  expect player(tab) == spot and not rest.is_empty() and rest == dots[dots.size - rest.size..]
  carry_to_room(tab)
  expect score(tab) == "11, 11, 0" and line(tab) == "No star: Grandma helped."
}

// A note is made of every spot on each way that's shown, with the pushes that are left from there.
data Model { evening: Evening, notes: List<(Table, List<Direction>)> = [] }

fn Model.ask(edit self) -> List<Direction>? {
  (home, table, request) = (@evening.home, @evening.table, @evening.trip.request)
  noted = @notes.last_where(note => note.0 == table).map(note => note.1)
  pushes = if table == request.start {
    request.way
  } else {
    noted else try @evening.way_from_here()
  }

  for i, spot in route.tables_along(home, table, pushes) { @notes.push((spot, pushes[i..])) }
  pushes
}

table Arrow | direction: Direction {
  up        | north
  down      | south
  left      | west
  right     | east
}

// Grandma is asked after each of these.
type Deed = follow | stray(Arrow) | back_up | redo

fn expect_to_agree_with_model(deeds: [Deed]) {
  tab = open_house(37)
  tab.set_frame_rate(10)
  var model = Model { evening: evening_at(37) }
  for deed in deeds {
    match deed {
      :follow => {
        tab.click("Grandma, steer")
        wait(1s)
        if tab.is_visible("The table is down.") { return }
        for direction in model.ask() else [] {
          if model.evening.table.player().distance_to(player(tab)) < 0.1 { break }
          model.evening.push(direction)
        }
      }
      :stray(arrow) => {
        tap_key(tab, arrow.name, 20)
        keep_pushing(edit model.evening, arrow.direction, times: 20)
      }
      :back_up => {
        tab.press("backspace")
        model.evening.back_up()
      }
      :redo => {
        tab.click("Redo this trip")
        model.evening.restart_trip()
        model.notes.clear()
      }
    }

    if model.evening.phase != :carrying { return }
    tables =
      model.ask().map(pushes => route.tables_along(model.evening.home, model.evening.table, pushes))
    expect_same_points(dots_when_asked(tab), (tables else []).map(table => table.front))
  }
}

test "whatever the player does, Grandma gives the rest of the latest way that the table is on" {
  set_time_limit(5m)

  // She only has to remember after backing up, so that comes oftenest.
  choices = Arrow.all.map(arrow => Deed.stray(arrow))
    + [Deed.follow, :follow, :redo, :back_up, :back_up, :back_up, :back_up]
  var rng = random.new(each(1..=16))
  deeds = List.filled_by(8, _ => choices[rng.below(choices.size)])
  expect_to_agree_with_model([Deed.follow, :stray(:up)] + deeds + [Deed.back_up, :back_up])
}
