// What the tests of the rules share. Those of the page share page_helpers.tests too.
import ./builder
import ./dining_table { Leaves, Table }
import ./evening { Evening }
import ./furniture { Piece }
import ./geometry { Capsule, Segment, Vector }
import ./house { House }
import ./walking { Direction }

pub const east = 0
pub const south = 8
pub const west = 16
pub const north = 24
pub const south_east = 4
pub const south_west = 12
pub const north_west = 20
pub const north_east = 28

pub fn wall(from_x: F64, from_y: F64, to_x: F64, to_y: F64) -> Capsule {
  Capsule { spine: Segment(Vector(from_x, from_y), Vector(to_x, to_y)), radius: 5.0 }
}

pub fn facing_east(x: F64, y: F64, leaves: Leaves = 0) -> Table {
  Table { front: Vector(x, y), facing: Vector(1.0, 0.0), leaves }
}

pub type Degrees = Int where 0 <= it < 360

// The unit vector that's this far clockwise from east.
pub fn heading(degrees: Int) -> Vector {
  angle = F64(degrees).to_radians()
  Vector(angle.cos(), angle.sin())
}

// How far a point is inside a piece's rounded rectangle, which is negative if it's outside.
pub fn inset_in(piece: Piece, point: Vector) -> F64 {
  (item, offset) = (piece.item, point - piece.center)
  along = offset.dot(piece.along).abs() - item.width / 2.0 + item.rounding
  across = offset.dot(piece.along.turned_right()).abs() - item.depth / 2.0 + item.rounding
  item.rounding - Vector(max(along, 0.0), max(across, 0.0)).length()
}

pub fn evening_in(home: House) -> Evening {
  Evening.begin(home) else panic("no room can be reached")
}

pub fn evening_at(number: Int) -> Evening { evening_in(builder.build(number)) }

// The table has nowhere to go after its first trip.
pub fn evening_with_one_room() -> Evening {
  var home = builder.build(1)
  home.spaces.retain(space => space.kind == :dining_room)
  evening_in(home)
}

pub fn keep_pushing(edit played: Evening, direction: Direction, times: Int = 300) {
  for _ in 0..times { played.push(direction) }
}

pub fn follow(edit played: Evening, way: [Direction]) {
  for direction in way { played.push(direction) }
}

// The player copies Grandma, so the table goes down at par and the trip isn't helped.
pub fn follow_her_way(edit played: Evening) { follow(edit played, copy played.trip.request.way) }

// The doorbell or dinner follows.
pub fn finish_trip(edit played: Evening) {
  follow_her_way(edit played)
  played.wait_for_doorbell()
}

// The evening that Grandma's ways lead to, worked out without the page.
pub fn dinner_at(number: Int) -> Evening {
  var played = evening_at(number)
  while played.phase == :carrying { finish_trip(edit played) }
  played
}
