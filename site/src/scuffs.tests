// Where the scuffs of a trip end up, beside a few walls and then in real houses.
import ./builder
import ./dining_table { Table }
import ./evening { Evening }
import ./geometry { Capsule, Vector, circle }
import ./helpers {
  dinner_at, east, evening_at, finish_trip, keep_pushing, north_east, north_west, south_east,
  south_west,
}
import ./house { House, wall_radius }
import ./trip { Trip }
import ./walking { Direction }

test "a scrape leaves a row of scuffs, and the far side of the wall gets its own" {
  walls = [Segment(Vector(-100.0, 0.0), Vector(200.0, 0.0))]
  var scuffs = List<Scuff>()
  for x in 0..=100 by 5 {
    mark(edit scuffs, [Scuff { at: Vector(F64(x), 7.0), outward: Vector(0.0, 1.0) }], walls)
  }

  mark(edit scuffs, [Scuff { at: Vector(1.0, -7.0), outward: Vector(0.0, -1.0) }], walls)
  expect scuffs.map(scuff => scuff.at.x) == [0.0, 40.0, 80.0, 1.0]
}

test "a bump that rolls round a door frame or a corner is one scuff" {
  jamb = Segment(Vector(-100.0, 0.0), Vector(0.0, 0.0))
  on_face = Scuff { at: Vector(-20.0, 7.0), outward: Vector(0.0, 1.0) }
  var scuffs = List<Scuff>()
  mark(
    edit scuffs,
    [on_face, Scuff { at: Vector(6.72, -1.96), outward: Vector(0.96, -0.28) }],
    [jamb],
  )
  corner = [jamb, Segment(Vector(0.0, 0.0), Vector(0.0, -100.0))]
  mark(edit scuffs, [Scuff { at: Vector(7.0, -20.0), outward: Vector(1.0, 0.0) }], corner)
  expect scuffs == [on_face]
}

fn has_one_at(carried: Trip, x: F64, y: F64) -> Bool {
  carried.scuffs.count(scuff => scuff.at.distance_to(Vector(x, y)) <= 10.0) == 1
}

test "the wall that stops the player is scuffed while the table brushes another" {
  var played = evening_at(9)
  keep_pushing(edit played, east)
  expect played.trip.scuffs.size == 2
  expect has_one_at(played.trip, 786.0, 703.0) and has_one_at(played.trip, 881.0, 739.0)
}

test "the uncle scuffs the front door while the player scrapes the hall" {
  var played = evening_at(17)
  keep_pushing(edit played, north_west)
  expect played.trip.scuffs.count(scuff => scuff.at.y < 400.0) == 2
  expect has_one_at(played.trip, 190.0, 385.0) and has_one_at(played.trip, 110.0, 387.0)
  expect played.trip.scuffs.count(scuff => played.home.front_door.distance_to(scuff.at) < 8.0) == 1
  expect has_one_at(played.trip, -19.0, 463.0)
}

test "both walls of a closet's corner are scuffed" {
  var played = evening_at(21)
  keep_pushing(edit played, south_east)
  expect has_one_at(played.trip, 831.0, 971.0) and has_one_at(played.trip, 784.0, 990.0)
}

test "a door frame and a plant that are met together get one scuff each" {
  var played = evening_at(21)
  finish_trip(edit played)
  expect played.scuffs().is_empty()
  keep_pushing(edit played, south_west)
  expect played.scuffs().size == 2
  expect has_one_at(played.trip, 869.0, 480.0) and has_one_at(played.trip, 784.0, 427.0)
}

test "Grandma's way scuffs everything that it meets" {
  set_time_limit(2m)
  played = dinner_at(14)
  expect played.trips().map(carried => carried.room())
    == [:dining_room, :conservatory, :bathroom, :parlor, :kitchen, :dining_room, :conservatory]
  to_bathroom = played.trips()[2]
  expect to_bathroom.meters().is_near(13.3, 0.01) and to_bathroom.scuffs.size == 4
  expect has_one_at(to_bathroom, 1078.0, 478.0) and has_one_at(to_bathroom, 1070.0, 308.0)
  expect has_one_at(to_bathroom, 701.0, 335.0) and has_one_at(to_bathroom, 566.0, 344.0)
}

test "a scuff in the hall doesn't stand in for one in the kitchen behind it" {
  var played = evening_at(185)
  keep_pushing(edit played, north_east, times: 110)
  keep_pushing(edit played, south_west)
  expect has_one_at(played.trip, 294.0, 323.0)
  expect has_one_at(played.trip, 299.0, 294.0)
}

fn shapes_in(home: House) -> List<Capsule> {
  home.walls.map(wall => Capsule { spine: wall, radius: wall_radius })
    + home.furniture.flat_map(piece => piece.sides())
}

fn space_at(home: House, place: Scuff) -> Int? {
  home.spaces.find_where(space => space.contains(place.at))
}

// This goes by the rooms, and not by the walls. A doorway's edge is in both of its rooms.
fn are_on_same_side(home: House, a: Scuff, b: Scuff) -> Bool {
  space_at(home, a) == space_at(home, b)
    or home.doorways.any(
      doorway => max(doorway.distance_to(a.at), doorway.distance_to(b.at)) < 47.0
    )
}

// A slow model of where the table and its carriers meet things, which measures point by point.
fn places_met(home: House, table: Table) -> List<Scuff> {
  var places = List<Scuff>()
  for part in table.parts() {
    for shape in shapes_in(home) {
      if shape.gap_to(part) >= 0.0 { continue }
      points = List.filled_by(401, i => shape.spine.from.toward(shape.spine.to, F64(i) / 400.0))
      deepest = points.min_by(point => part.spine.distance_to(point)) else panic("there are points")
      outward = (part.spine.nearest_to(deepest) - deepest).unit()
      places.push(Scuff { at: deepest + outward * shape.radius, outward })
    }
  }

  places
}

// The model's points are less than this far apart.
const model_error = 0.6

fn is_marked(played: Evening, place: Scuff) -> Bool {
  played.trip.scuffs.any(scuff => {
    scuff.at.distance_to(place.at) < 40.0 + model_error
      and scuff.outward.dot(place.outward) > -0.55
      and are_on_same_side(played.home, scuff, place)
  })
}

fn push_and_check(edit played: Evening, direction: Direction) {
  attempt = walking.attempt(played.table, direction)
  met = if played.home.obstacles.allow(attempt) { [] } else { places_met(played.home, attempt) }
  count_before = played.trip.scuffs.size
  played.push(direction)
  for place in met { expect is_marked(played, place) }
  scuffs = played.trip.scuffs
  for i in count_before..scuffs.size {
    expect met.any(place => place.at.distance_to(scuffs[i].at) < model_error)
    for earlier in scuffs[..i] {
      expect earlier.at.distance_to(scuffs[i].at) >= 40.0
        or earlier.outward.dot(scuffs[i].outward) < 0.0
        or space_at(played.home, earlier) != space_at(played.home, scuffs[i])
    }
  }
}

test "however the player barges about, each place that's met is scuffed once, and no other is" (
  number: u8,
  pushes: [(Direction, u8); 8],
) {
  set_time_limit(120s)
  var played = evening_at(number)
  for (direction, times) in pushes {
    for _ in 0..times {
      if played.phase != :carrying { return }
      before = played.table
      push_and_check(edit played, direction)
      if played.table == before {
        scuffs = played.trip.scuffs
        played.push(direction)
        expect played.trip.scuffs == scuffs  // Leaning on it adds no more.
        break
      }
    }
  }
}

// Places all over the house that a carrier has room to stand against.
fn places_in_reach(home: House) -> List<Scuff> {
  var places = List<Scuff>()
  for shape in shapes_in(home) {
    along = shape.spine.direction()
    for across in [along.turned_right(), along.turned_right() * -1.0] {
      for i in 0..=20 {
        point = shape.spine.from.toward(shape.spine.to, F64(i) / 20.0)
        places.push(Scuff { at: point + across * shape.radius, outward: across })
      }
    }
  }

  places.filter(place => {
    space_at(home, place) is not none
      and home.obstacles.leave_room_for(circle(place.at + place.outward * 20.1, 20.0))
  })
}

test "anywhere in a house, a scuff covers 40 cm on its own side of the walls, and nothing beyond" {
  set_time_limit(120s)
  home = builder.build(each(1..=20))
  places = places_in_reach(home)
  for first in places {
    for second in places {
      if first.at.distance_to(second.at) >= 40.0 { continue }
      var scuffs = List<Scuff>()
      mark(edit scuffs, [first, second], home.walls)
      if not are_on_same_side(home, first, second) {
        expect scuffs.size == 2
      } else if space_at(home, first) == space_at(home, second)
          and first.outward.dot(second.outward) > -0.5 {
        expect scuffs.size == 1
      }
    }
  }
}
