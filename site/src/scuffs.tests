// Where the scuffs of a trip end up, in real houses.
import ./builder
import ./evening { Evening }
import ./geometry { Vector }
import ./helpers { east, north_west, south_east, south_west }
import ./trip { Trip }
import ./walking { Direction }

fn evening_at(number: Int) -> Evening {
  Evening.begin(builder.build(number)) else panic("no room can be reached")
}

fn push(edit played: Evening, direction: Direction, steps: Int = 300) {
  for _ in 0..steps { played.step(direction) }
}

fn let_grandma_steer(edit played: Evening) {
  for direction in copy played.request.way { played.step(direction) }
  played.wait_for_doorbell()
}

fn has_one_at(carried: Trip, x: F64, y: F64) -> Bool {
  carried.scuffs.count(scuff => scuff.at.distance_to(Vector(x, y)) <= 10.0) == 1
}

test "the wall that stops the player is scuffed while the table brushes another" {
  var played = evening_at(9)
  push(edit played, east)
  expect played.trip.scuffs.size == 2
  expect has_one_at(played.trip, 786.0, 703.0) and has_one_at(played.trip, 881.0, 739.0)
}

test "the uncle scuffs the front door while the player scrapes the hall" {
  var played = evening_at(17)
  push(edit played, north_west)
  expect played.trip.scuffs.count(scuff => scuff.at.y < 400.0) == 2
  expect has_one_at(played.trip, 190.0, 385.0) and has_one_at(played.trip, 110.0, 387.0)
  expect played.trip.scuffs.count(scuff => played.home.front_door.distance_to(scuff.at) < 8.0) == 1
  expect has_one_at(played.trip, -19.0, 463.0)
}

test "both walls of a closet's corner are scuffed" {
  var played = evening_at(21)
  push(edit played, south_east)
  expect has_one_at(played.trip, 831.0, 971.0) and has_one_at(played.trip, 784.0, 990.0)
}

test "a door frame and a plant that are met together get one scuff each" {
  var played = evening_at(21)
  let_grandma_steer(edit played)
  expect played.scuffs().is_empty()
  push(edit played, south_west)
  expect played.scuffs().size == 2
  expect has_one_at(played.trip, 869.0, 480.0) and has_one_at(played.trip, 784.0, 427.0)
}

test "Grandma's steering scuffs everything that it meets too" {
  var played = evening_at(14)
  while played.stage == :carrying { let_grandma_steer(edit played) }
  expect played.trips().map(carried => carried.to)
    == [:dining_room, :conservatory, :bathroom, :parlor, :kitchen]
  to_bathroom = played.trips()[2]
  expect to_bathroom.meters().is_near(13.3, 0.01) and to_bathroom.scuffs.size == 4
  expect has_one_at(to_bathroom, 1078.0, 478.0) and has_one_at(to_bathroom, 1070.0, 308.0)
  expect has_one_at(to_bathroom, 701.0, 335.0) and has_one_at(to_bathroom, 566.0, 344.0)
}
