import ./builder
import ./dining_table { Leaves }
import ./geometry { circle }
import ./helpers { Degrees, heading, inset_in }

fn table_at(middle: Vector, facing: Vector = Vector(1.0, 0.0), leaves: Leaves = 0) -> Table {
  Table { front: middle + facing * (57.0 + 20.0 * F64(leaves)), facing, leaves }
}

// This room runs 500 cm each way from the origin.
fn square_room() -> Space {
  corners =
    [(-1.0, -1.0), (1.0, -1.0), (1.0, 1.0), (-1.0, 1.0)].map(((x, y)) => Vector(x, y) * 500.0)
  edges = List.filled_by(4, i => Segment(corners[i], corners[(i + 1) % 4]))
  Space { kind: :parlor, patches: [corners], edges, center: Vector {} }
}

fn house_with(shapes: [Capsule]) -> House {
  House { ..builder.build(1), spaces: [square_room()], obstacles: Obstacles(shapes) }
}

// The edge of the floor that's needed, on each side of a table at the origin. A chair takes 38 cm,
// and each end needs another 20 for half of the next leaf.
fn limits(leaves: Leaves) -> [Vector; 4] {
  end = 115.0 + 20.0 * F64(leaves)
  [Vector(end, 0.0), Vector(-end, 0.0), Vector(0.0, 75.0), Vector(0.0, -75.0)]
}

test "furniture that's a centimeter too near, on any side, keeps the table from going down" {
  leaves = each(0, 3, 6)
  table = table_at(Vector {}, leaves: leaves)
  for limit in limits(leaves) {
    for gap in [-1.0, 1.0, 7.0, 9.0] {
      home = house_with([circle(limit + limit.unit() * (28.0 + gap), 28.0)])
      expect home.can_set_down(table, square_room()) == (gap > 0.0)
      expect home.can_set_down(table, square_room(), spare: 8.0) == (gap > 8.0)
    }
  }
}

test "the chairs can't stick out of the room, even where it has no wall" {
  leaves = each(0, 3, 6)
  home = house_with([])
  for limit in limits(leaves) {
    for gap in [-600.0, -1.0, 1.0] {
      table = table_at(limit.unit() * (493.0 - gap) - limit, leaves: leaves)
      expect home.can_set_down(table, square_room()) == (gap > 0.0)
    }
  }
}

// Points from the front to the back of each chair.
fn chair_points(table: Table) -> List<Vector> {
  var points = List<Vector>()
  for depth in [0.0, 19.0, 38.0] {
    points.extend([table.front + table.facing * depth, table.back() - table.facing * depth])
    across = table.facing.turned_right() * (37.0 + depth)
    for board in 0..=table.leaves {
      middle = table.front - table.facing * (57.0 + 40.0 * F64(board))
      points.extend([middle + across, middle - across])
    }
  }

  points
}

test "wherever the table can go down in a real house, its chairs are on the room's bare floor" (
  number: u16,
  leaves: Leaves,
  facing: Degrees,
) {
  home = builder.build(number)
  for room in home.rooms() {
    for x in -300..=300 by 20 {
      for y in -300..=300 by 20 {
        table =
          table_at(room.center + Vector(F64(x), F64(y)), facing: heading(facing), leaves: leaves)
        if not home.can_set_down(table, room) { continue }
        for point in chair_points(table) {
          expect room.contains(point) and room.edges.all(edge => edge.distance_to(point) > 6.99)
          expect home.furniture.all(piece => inset_in(piece, point) < 0.01)
        }
      }
    }
  }
}
