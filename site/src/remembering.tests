// Which of her ways Grandma remembers, as the page shows it.
import random
import test_tabs { BrowserTab, css, wait }
import ./dining_table { Table }
import ./evening { Evening }
import ./geometry { Vector }
import ./helpers { east, evening_at, keep_pushing, north, south, west }
import ./page_helpers {
  carry_to_room, expect_same_points, finish_trips, line, open_house, player, points_in, score,
  tap_key, tip,
}
import ./route
import ./walking { Direction }

with test_tabs

// Her dots, which are empty if she can't see a way.
fn ask(tab: BrowserTab) -> List<Vector> {
  tab.click("Show me how")
  wait(100ms)
  is_stumped = tip(tab).starts_with("Grandma can’t see a way")
  if is_stumped { [] } else { points_in(tab, css(".way")) }
}

test "Grandma keeps to her way though the book has been opened, and forgets it at a redo" {
  set_time_limit(2m)
  tab = open_house(22)
  expect not ask(tab).is_empty()
  (buttons, expected) = each<(List<Text>, Text)>(
    ([], "7, 7, 0"),
    (["Book of houses", "Close"], "7, 7, 0"),
    (["Redo this trip"], "1, 7, 0"),
  )
  for button in buttons { tab.click(button) }
  tap_key(tab, "right", 7)
  carry_to_room(tab)
  expect score(tab) == expected
}

test "Grandma stays stumped beside her way until you back up, and then she still knows it" {
  set_time_limit(5m)
  tab = open_house(14)
  finish_trips(tab, 5)
  tab.set_frame_rate(60)
  tab.click("Grandma, steer")
  wait(2s)
  tab.press("backspace")
  (spot, dots) = (player(tab), points_in(tab, css(".way")))
  expect spot.distance_to(Vector(253.0, 975.0)) < 15.0
  for _ in 0..10 {
    tab.press("up")
    tab.press("down")
  }

  expect ask(tab).is_empty()
  tab.click("Book of houses")
  tab.click("Close")
  expect tip(tab).starts_with("Grandma can’t see a way")
  tab.press("backspace")
  expect tip(tab).starts_with("You’re in red") and tab.count(css(".way")) == 0
  rest = ask(tab)
  expect player(tab) == spot and not rest.is_empty() and rest == dots[dots.size - rest.size..]
  carry_to_room(tab)
  expect score(tab) == "11, 11, 0" and line(tab) == "No star: Grandma helped."
}

// A note is made of every spot on each way that's shown, with the pushes that are left from there.
data Model { evening: Evening, notes: List<(Table, List<Direction>)> = [] }

fn Model.ask(edit self) -> List<Direction>? {
  Evening { home, table, request, .. } = @evening
  noted = @notes.last_where(note => note.0 == table).map(note => note.1)
  pushes = if table == request.start {
    request.way
  } else {
    noted else try @evening.way_from_here()
  }

  for i, spot in route.tables_along(home, table, pushes) { @notes.push((spot, pushes[i..])) }
  pushes
}

table Arrow | direction: Direction {
  up        | north
  down      | south
  left      | west
  right     | east
}

// Grandma is asked after each of these.
type Deed = follow | stray(Arrow) | back_up | redo

fn expect_to_agree_with_model(deeds: [Deed]) {
  tab = open_house(37)
  tab.set_frame_rate(10)
  var model = Model { evening: evening_at(37) }
  for deed in deeds {
    match deed {
      :follow => {
        tab.click("Grandma, steer")
        wait(1s)
        if tab.is_visible("The table is down.") { return }
        for direction in model.ask() else [] {
          if model.evening.table.player().distance_to(player(tab)) < 0.1 { break }
          model.evening.push(direction)
        }
      }
      :stray(arrow) => {
        tap_key(tab, arrow.name, 20)
        keep_pushing(edit model.evening, arrow.direction, times: 20)
      }
      :back_up => {
        tab.press("backspace")
        model.evening.back_up()
      }
      :redo => {
        tab.click("Redo this trip")
        model.evening.restart_trip()
        model.notes.clear()
      }
    }

    if model.evening.phase != :carrying { return }
    tables =
      model.ask().map(pushes => route.tables_along(model.evening.home, model.evening.table, pushes))
    expect_same_points(ask(tab), (tables else []).map(table => table.front))
  }
}

test "whatever the player does, Grandma gives the rest of the latest way that the table is on" {
  set_time_limit(5m)

  // She only has to remember after backing up, so that comes oftenest.
  choices = Arrow.all.map(arrow => Deed.stray(arrow))
    + [Deed.follow, :follow, :redo, :back_up, :back_up, :back_up, :back_up]
  var rng = random.new(each(1..=16))
  deeds = List.filled_by(8, _ => choices[rng.below(choices.size)])
  expect_to_agree_with_model([Deed.follow, :stray(:up)] + deeds + [Deed.back_up, :back_up])
}
