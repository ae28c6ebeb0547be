import ./dining_table { Leaves, Table }
import ./furniture { Piece }
import ./geometry { Capsule, Segment, Vector }

pub const east = 0
pub const south = 8
pub const west = 16
pub const north = 24
pub const south_east = 4
pub const south_west = 12
pub const north_west = 20
pub const north_east = 28

pub fn wall(from_x: F64, from_y: F64, to_x: F64, to_y: F64) -> Capsule {
  Capsule { spine: Segment(Vector(from_x, from_y), Vector(to_x, to_y)), radius: 5.0 }
}

pub fn facing_east(x: F64, y: F64, leaves: Leaves = 0) -> Table {
  Table { front: Vector(x, y), facing: Vector(1.0, 0.0), leaves }
}

pub type Degrees = Int where 0 <= it < 360

// The unit vector that's this far clockwise from east.
pub fn heading(degrees: Int) -> Vector {
  angle = F64(degrees).to_radians()
  Vector(angle.cos(), angle.sin())
}

// How far a point is inside a piece's rounded rectangle, which is negative if it's outside.
pub fn inset_in(piece: Piece, point: Vector) -> F64 {
  (item, offset) = (piece.item, point - piece.center)
  along = offset.dot(piece.along).abs() - item.width / 2.0 + item.rounding
  across = offset.dot(piece.along.turned_right()).abs() - item.depth / 2.0 + item.rounding
  item.rounding - Vector(max(along, 0.0), max(across, 0.0)).length()
}
