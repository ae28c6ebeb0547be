type Coordinate = Int where -20 <= it <= 20
type Spot = (Coordinate, Coordinate)

fn segment(from: Spot, to: Spot) -> Segment {
  Segment(Vector(F64(from.0), F64(from.1)), Vector(F64(to.0), F64(to.1)))
}

fn points_along(line: Segment) -> List<Vector> {
  List.filled_by(101, i => line.from.toward(line.to, F64(i) / 100.0))
}

test "the gap is what measuring point by point gives" (a: Spot, b: Spot, c: Spot, d: Spot) {
  first = Capsule { spine: segment(a, b), radius: 2.0 }
  second = Capsule { spine: segment(c, d), radius: 3.0 }
  var nearest = F64.infinity()
  others = points_along(second.spine)
  for point in points_along(first.spine) {
    for other in others { nearest = min(nearest, point.distance_to(other)) }
  }

  // The points on a spine are less than 0.6 apart.
  expect nearest - 5.6 <= first.gap_to(second) <= nearest - 4.999
}

test "an L-shaped outline encloses its arms, and not the corner between them" {
  corners: List<Spot> = [(0, 0), (10, 0), (10, 4), (4, 4), (4, 10), (0, 10)]
  edges = List.filled_by(6, i => segment(corners[i], corners[(i + 1) % 6]))
  expect encloses(edges, Vector(9.0, 2.0)) and encloses(edges, Vector(2.0, 9.0))
  expect encloses(edges, Vector(2.0, 4.0))
  expect not encloses(edges, Vector(6.0, 6.0)) and not encloses(edges, Vector(-1.0, 4.0))
}
