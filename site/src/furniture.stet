// The furniture that stands against the walls, and gets in the way.
import ./geometry { Capsule, Segment, Vector }

// Each is a rectangle whose corners have the radius `rounding`.
pub table Item | width: F64 | depth: F64 | rounding: F64 {
  sideboard    | 120.0      | 40.0       | 4.0
  stove        | 90.0       | 52.0       | 5.0
  sink         | 80.0       | 44.0       | 8.0
  sofa         | 130.0      | 58.0       | 14.0
  armchair     | 64.0       | 58.0       | 14.0
  bookcase     | 124.0      | 30.0       | 3.0
  plant        | 56.0       | 56.0       | 28.0
  piano        | 124.0      | 54.0       | 4.0
  bathtub      | 130.0      | 62.0       | 28.0
}

// `along` is a unit vector along the wall, and the room is to its right.
pub data Piece { item: Item, center: Vector, along: Vector }

pub fn Piece.against(item: Item, wall: Segment, gap: F64) -> Piece {
  along = wall.direction()
  Piece { item, center: wall.middle() + along.turned_right() * (gap + item.depth / 2.0), along }
}

pub fn Piece.sides(self) -> List<Capsule> {
  radius = @item.rounding
  wide = @along * (@item.width / 2.0 - radius)
  deep = @along.turned_right() * (@item.depth / 2.0 - radius)
  corners = [
    @center - wide - deep,
    @center + wide - deep,
    @center + wide + deep,
    @center - wide + deep,
  ]
  List.filled_by(4, i => Capsule { spine: Segment(corners[i], corners[(i + 1) % 4]), radius })
}
