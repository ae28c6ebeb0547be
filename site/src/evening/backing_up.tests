import ../helpers { east, evening_at, follow, keep_pushing, west }

fn after_going_east(number: Int, times: Int) -> Evening {
  var evening = evening_at(number)
  keep_pushing(edit evening, east, times: times)
  evening
}

test "backing the uncle into the front door scuffs it, and starting the trip over wipes that" {
  var evening = evening_at(1)
  for _ in 0..40 {
    evening.push(walking.direction_of(evening.table.facing * -1.0))
  }

  // The door is aslant, so he slides along it and meets the side wall too.
  expect evening.scuffs().size == 2
  expect evening.home.front_door.distance_to(evening.trip.scuffs[0].at).is_near(7.0, 0.01)
  evening.restart_trip()
  expect evening == evening_at(1)
}

test "starting a trip over keeps the scuffs of earlier trips" {
  var evening = evening_at(1)
  keep_pushing(edit evening, west, times: 25)
  keep_pushing(edit evening, east, times: 25)
  way = route.find(evening.home, evening.table, evening.trip.request.room)
    else panic("there's a way")
  follow(edit evening, way)
  evening.wait_for_doorbell()
  before = evening
  keep_pushing(edit evening, west, times: 200)
  evening.restart_trip()
  expect evening == before and evening.scuffs().size > 0
}

test "backing up takes back 20 moves, or all of them if there are no more" {
  (moves, left) = each((0, 0), (1, 0), (19, 0), (20, 0), (21, 1), (30, 10), (41, 21))
  var evening = after_going_east(832, moves)
  expect evening.can_back_up() == (moves > 0)
  evening.back_up()
  expect evening == after_going_east(832, left)
}

test "backing up wipes the scuff of a push that was made where the table goes back to" {
  var evening = evening_at(9)
  keep_pushing(edit evening, east, times: 300)
  stuck = evening
  keep_pushing(edit evening, west, times: 20)
  expect evening.trip.path.size == stuck.trip.path.size + 20
  evening.back_up()
  expect evening.table == stuck.table and evening.trip.scuffs.size < stuck.trip.scuffs.size
}

test "a table that's down can't be backed up, and nor can a new trip go back into the last" {
  var evening = after_going_east(14, 500)
  down = evening
  evening.back_up()
  expect evening == down and evening.phase == :set_down and not evening.can_back_up()
  evening.wait_for_doorbell()
  rung = evening
  keep_pushing(edit evening, west, times: each(0, 5))
  evening.back_up()
  expect evening == rung and not evening.can_back_up()
}

test "a trip is helped for as long as one of Grandma's steps is left, in a replay too" {
  var evening = after_going_east(24, 10)
  evening.push(east, is_grandmas: true)
  (moves_since, stars) = each((19, 1), (20, 0))
  keep_pushing(edit evening, east, times: moves_since)
  evening.back_up()
  keep_pushing(edit evening, east, times: 500)
  expect evening.phase == :set_down and evening.trip.scuffs.size == evening.trip.par
  expect evening.stars() == stars and evening.replayed() == evening
}

type Deed = push(Direction, u8) | help(Direction) | back_up | redo

// The model has a whole copy of the evening from the start, and from just after each move.
test "backing up gives the evening as it was 20 moves ago, and the same steering brings it back" (
  number: u8,
  deeds: [Deed; 10],
) {
  set_time_limit(120s)
  var evening = evening_at(number)
  var earlier: List<(Evening, Int)> = [(evening, 0)], made = List<Direction>()
  for deed in deeds[..] + [Deed.back_up] {
    if evening.phase != :carrying { return }
    var pushes = List<Direction>()
    match deed {
      :push(direction, times) => pushes = List.filled(times % 64, direction)
      :help(direction) => pushes = [direction]
      :redo => {
        evening.restart_trip()
        earlier.truncate(1)
        made.clear()
      }
      :back_up => {
        before = evening.trip
        evening.back_up()
        earlier.truncate(max(earlier.size - 20, 1))
        (expected, pushes_left) = earlier[earlier.size - 1]
        expect evening == expected

        var again = copy evening
        follow(edit again, made[pushes_left..])
        expect again.trip.path == before.path and again.trip.scuffs == before.scuffs
        made.truncate(pushes_left)
      }
    }

    for direction in pushes {
      from = evening.table
      evening.push(direction, is_grandmas: deed is :help(_))
      made.push(direction)
      if evening.table != from { earlier.push((evening, made.size)) }
    }
  }
}
