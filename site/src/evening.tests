import ./builder
import ./geometry { Segment }
import ./helpers {
  dinner_at, east, evening_at, evening_with_one_room, finish_trip, follow, follow_her_way,
  keep_pushing, west,
}
import ./trip { Outcome }

test "every request can be met, and every doorbell brings a leaf and two new relatives" {
  set_time_limit(120s)
  var evening = evening_at(each(1, 4, 6))
  expect evening.trip.room() == :dining_room
  for doorbells in 0..=6 {
    expect evening.phase == :carrying and evening.table.leaves == doorbells
    expect Set.of(evening.guests.map(guest => guest.relative)).size == 4 + 2 * doorbells
    follow_her_way(edit evening)
    expect evening.phase == :set_down
    expect evening.home.kind_at(evening.table.uncle()) == evening.trip.room()
    expect evening.home.kind_at(evening.table.player()) == evening.trip.room()
    evening.wait_for_doorbell()
  }

  expect evening.phase == :dining and evening.trips().size == 7
}

test "the meal begins early if there's no other room to go to" {
  var evening = evening_with_one_room()
  finish_trip(edit evening)
  expect evening.phase == :dining and evening.table.leaves == 0 and evening.guests.size == 4
}

test "the doorbell doesn't ring while the table is being carried" {
  var evening = evening_at(1)
  evening.wait_for_doorbell()
  expect evening == evening_at(1)
}

test "backing the uncle into the front door scuffs it, and starting the trip over wipes that" {
  var evening = evening_at(1)
  for _ in 0..40 {
    evening.push(walking.direction_of(evening.table.facing * -1.0))
  }

  // The door is aslant, so he slides along it and meets the side wall too.
  expect evening.scuffs().size == 2
  expect evening.home.front_door.distance_to(evening.trip.scuffs[0].at).is_near(7.0, 0.01)
  evening.restart_trip()
  expect evening == evening_at(1)
}

test "starting a trip over keeps the scuffs of earlier trips" {
  var evening = evening_at(1)
  keep_pushing(edit evening, west, times: 25)
  keep_pushing(edit evening, east, times: 25)
  way = route.find(evening.home, evening.table, evening.trip.request.room)
    else panic("there's a way")
  follow(edit evening, way)
  evening.wait_for_doorbell()
  before = evening
  keep_pushing(edit evening, west, times: 200)
  evening.restart_trip()
  expect evening == before and evening.scuffs().size > 0
}

test "however the player barges about, nothing jumps or goes through a wall" (
  number: u8,
  pushes: [(Direction, u8); 8],
) {
  set_time_limit(120s)
  var evening = evening_at(number)
  for (direction, times) in pushes {
    for _ in 0..times {
      before = evening.table
      evening.push(direction)
      expect before.front.distance_to(evening.table.front) < 5.01
      expect before.back().distance_to(evening.table.back()) < 12.0
      line = Segment(evening.table.uncle(), evening.table.player())
      expect not evening.home.walls.any(wall => wall.crosses(line))
    }

    expect evening.home.kind_at(evening.table.uncle()) is not none
  }
}

test "a table that's down can't be moved, and its trip can't be redone" {
  var evening = evening_at(1)
  follow_her_way(edit evening)
  down = evening
  evening.push(west)
  evening.restart_trip()
  expect evening == down and evening.phase == :set_down
}

test "whoever makes Grandma's pushes alone gets a star for each trip, once its table is down" {
  set_time_limit(120s)
  var evening = evening_at(37)
  for stars in 0..4 {
    expect evening.stars() == stars
    follow_her_way(edit evening)
    expect evening.trip.outcome() == :matched and evening.stars() == stars + 1
    evening.wait_for_doorbell()
  }

  expect evening.phase == :dining and evening.stars() == 4
}

test "any one step of Grandma's costs the star, in a replay too, unless the trip is redone" {
  var evening = evening_at(24)
  way = evening.trip.request.way
  hers = each(0, 1, 50)
  follow(edit evening, way[..hers])
  evening.push(way[hers], is_grandmas: true)
  var redone = copy evening
  follow(edit evening, way[hers + 1..])
  expect evening.phase == :set_down and evening.trip.scuffs.size == evening.trip.par
  expect evening.trip.outcome() == :helped and evening.stars() == 0
  expect evening.replayed() == evening
  evening.wait_for_doorbell()
  expect evening.replayed() == evening and not evening.trip.is_helped

  redone.restart_trip()
  follow_her_way(edit redone)
  redone.push(east, is_grandmas: true)  // This comes too late to be a step.
  expect redone.stars() == 1 and redone.replayed() == redone
}

test "holding right beats par in one house, matches it in another, and is over it in a third" {
  (number, outcome, stars) = each((832, Outcome.beaten, 1), (24, :matched, 1), (14, :over_par, 0))
  var evening = evening_at(number)
  keep_pushing(edit evening, east, times: 500)
  expect evening.phase == :set_down
  expect evening.trip.outcome() == outcome and evening.stars() == stars
}

fn Evening.replayed(self) -> Evening? { Evening.replay(@home, @recipes(), @phase == :dining) }

test "an evening is replayed exactly, at each doorbell, each time that it's down, and at dinner" {
  set_time_limit(120s)
  var evening = evening_at(each(21, 37, 416))
  while evening.phase == :carrying {
    expect evening.replayed() == evening
    follow_her_way(edit evening)
    expect evening.replayed() == evening
    evening.wait_for_doorbell()
  }

  expect evening.replayed() == evening
}

test "however the player barges about, a finished trip is replayed with all of its scuffs" (
  number: u8,
  pushes: [(Direction, u8); 3],
) {
  set_time_limit(120s)
  var evening = evening_at(number)
  for (direction, times) in pushes { keep_pushing(edit evening, direction, times: times) }

  follow(edit evening, evening.way_from_here() else [])
  if evening.phase == :carrying {
    // Grandma is stumped, and the trip can't be finished.
    evening.restart_trip()
  }

  expect evening.replayed() == evening
}

test "leaning on a wall is recorded for the scuff that it leaves, and not for as long as it lasts" {
  var evening = evening_at(9)
  keep_pushing(edit evening, east, times: 300)
  recorded = evening.trip.steps.size
  expect recorded > evening.trip.path.size
  keep_pushing(edit evening, east, times: 300)
  expect evening.trip.steps.size == recorded
  follow(edit evening, evening.way_from_here() else [])
  expect evening.phase == :set_down and evening.replayed() == evening
}

fn after_going_east(number: Int, times: Int) -> Evening {
  var evening = evening_at(number)
  keep_pushing(edit evening, east, times: times)
  evening
}

test "backing up takes back 20 moves, or all of them if there are no more" {
  (moves, left) = each((0, 0), (1, 0), (19, 0), (20, 0), (21, 1), (30, 10), (41, 21))
  var evening = after_going_east(832, moves)
  expect evening.can_back_up() == (moves > 0)
  evening.back_up()
  expect evening == after_going_east(832, left)
}

test "backing up wipes the scuff of a push that was made where the table goes back to" {
  var evening = evening_at(9)
  keep_pushing(edit evening, east, times: 300)
  stuck = evening
  keep_pushing(edit evening, west, times: 20)
  expect evening.trip.path.size == stuck.trip.path.size + 20
  evening.back_up()
  expect evening.table == stuck.table and evening.trip.scuffs.size < stuck.trip.scuffs.size
}

test "a table that's down can't be backed up, and nor can a new trip go back into the last" {
  var evening = after_going_east(14, 500)
  down = evening
  evening.back_up()
  expect evening == down and evening.phase == :set_down and not evening.can_back_up()
  evening.wait_for_doorbell()
  rung = evening
  keep_pushing(edit evening, west, times: each(0, 5))
  evening.back_up()
  expect evening == rung and not evening.can_back_up()
}

test "a trip is helped for as long as one of Grandma's steps is left, in a replay too" {
  var evening = after_going_east(24, 10)
  evening.push(east, is_grandmas: true)
  (moves_since, stars) = each((19, 1), (20, 0))
  keep_pushing(edit evening, east, times: moves_since)
  evening.back_up()
  keep_pushing(edit evening, east, times: 500)
  expect evening.phase == :set_down and evening.trip.scuffs.size == evening.trip.par
  expect evening.stars() == stars and evening.replayed() == evening
}

type Deed = push(Direction, u8) | help(Direction) | back_up | redo

// The model has a whole copy of the evening from the start, and from just after each move.
test "backing up gives the evening as it was 20 moves ago, and the same steering brings it back" (
  number: u8,
  deeds: [Deed; 10],
) {
  set_time_limit(120s)
  var evening = evening_at(number)
  var earlier: List<(Evening, Int)> = [(evening, 0)], made = List<Direction>()
  for deed in deeds[..] + [Deed.back_up] {
    if evening.phase != :carrying { return }
    var pushes = List<Direction>()
    match deed {
      :push(direction, times) => pushes = List.filled(times % 64, direction)
      :help(direction) => pushes = [direction]
      :redo => {
        evening.restart_trip()
        earlier.truncate(1)
        made.clear()
      }
      :back_up => {
        before = evening.trip
        evening.back_up()
        earlier.truncate(max(earlier.size - 20, 1))
        (expected, pushes_left) = earlier[earlier.size - 1]
        expect evening == expected

        var again = copy evening
        follow(edit again, made[pushes_left..])
        expect again.trip.path == before.path and again.trip.scuffs == before.scuffs
        made.truncate(pushes_left)
      }
    }

    for direction in pushes {
      from = evening.table
      evening.push(direction, is_grandmas: deed is :help(_))
      made.push(direction)
      if evening.table != from { earlier.push((evening, made.size)) }
    }
  }
}

type Breach =
  | no_trips
  | another_first_room
  | stops_short
  | goes_on_once_down
  | no_way
  | way_to_another_room
  | same_room_twice
  | hall
  | room_of_another_house
  | half_a_trip
  | served_while_carrying

test "recipes that break a rule aren't replayed" {
  var evening = evening_at(14)
  for _ in 0..2 { finish_trip(edit evening) }
  var recipes = evening.recipes()
  expect Evening.replay(evening.home, recipes, false) == evening
  breach = each(Breach.all)
  match breach {
    :no_trips => recipes.clear()
    :another_first_room => recipes[0].to = :kitchen
    :stops_short => _ = recipes[1].steps.pop()
    :goes_on_once_down => recipes[1].steps.push(east)
    :no_way => recipes[2].way.truncate(10)
    :way_to_another_room => recipes[2].to = :kitchen
    :same_room_twice => recipes[2] = Recipe { ..recipes[1], way: [], steps: [] }
    :hall => recipes[2].to = :hall
    :room_of_another_house => recipes[2].to = :music_room
    :half_a_trip => recipes[2].steps = recipes[2].way[..10]
    :served_while_carrying => {}
  }

  expect Evening.replay(evening.home, recipes, breach == :served_while_carrying) is none
}

test "no trip is replayed after the sixth leaf's" {
  set_time_limit(120s)
  evening = dinner_at(6)
  one_more = Recipe { ..evening.earlier_trips[0].recipe(), steps: [] }
  expect Evening.replay(evening.home, evening.recipes() + [one_more], false) is none
}
