// Points and shapes on the floor. Lengths are in centimeters, and y points down the page.

pub data Vector { x: F64 = 0.0, y: F64 = 0.0 }
pub Vector is vector

pub fn Vector.new(x: F64, y: F64) -> Vector { Vector { x, y } }
pub fn Vector.dot(self, other: Vector) -> F64 { @x * other.x + @y * other.y }
pub fn Vector.length(self) -> F64 { @dot(self).sqrt() }
pub fn Vector.distance_to(self, other: Vector) -> F64 { (other - self).length() }
pub fn Vector.degrees(self) -> F64 { @y.atan2(@x).to_degrees() }

// A quarter turn clockwise, as it's seen on the page.
pub fn Vector.turned_right(self) -> Vector { Vector(-@y, @x) }

// A vector of zero has no direction, and stays zero.
pub fn Vector.unit(self) -> Vector {
  length = @length()
  if length == 0.0 { self } else { self / length }
}

// The point that's `share` of the way from here to `other`.
pub fn Vector.toward(self, other: Vector, share: F64) -> Vector { self + (other - self) * share }

pub data Segment { from: Vector, to: Vector }

pub fn Segment.new(from: Vector, to: Vector) -> Segment { Segment { from, to } }
pub fn Segment.length(self) -> F64 { @from.distance_to(@to) }
pub fn Segment.middle(self) -> Vector { @from.toward(@to, 0.5) }
pub fn Segment.direction(self) -> Vector { (@to - @from).unit() }

pub fn Segment.nearest_to(self, point: Vector) -> Vector {
  span = @to - @from
  squared_length = span.dot(span)
  if squared_length == 0.0 { return @from }
  @from + span * ((point - @from).dot(span) / squared_length).clamp(0.0, 1.0)
}

pub fn Segment.distance_to(self, point: Vector) -> F64 { @nearest_to(point).distance_to(point) }

// This is positive for a point to the right of the segment, and negative for one to its left.
fn Segment.side_of(self, point: Vector) -> F64 { (@to - @from).turned_right().dot(point - @from) }

pub fn Segment.crosses(self, other: Segment) -> Bool {
  @side_of(other.from) * @side_of(other.to) < 0.0
    and other.side_of(@from) * other.side_of(@to) < 0.0
}

// Every point within `radius` of a segment. Walls, people and the table all have this shape.
pub data Capsule { spine: Segment, radius: F64 }

pub fn circle(center: Vector, radius: F64) -> Capsule {
  Capsule { spine: Segment(center, center), radius }
}

// The width of the air between two capsules, which is negative if they overlap.
pub fn Capsule.gap_to(self, other: Capsule) -> F64 {
  distance_between(@spine, other.spine) - @radius - other.radius
}

// Unless two segments cross, they're nearest at an end of one of them.
fn distance_between(a: Segment, b: Segment) -> F64 {
  if a.crosses(b) { return 0.0 }
  min(
    min(a.distance_to(b.from), a.distance_to(b.to)),
    min(b.distance_to(a.from), b.distance_to(a.to)),
  )
}

// Whether a point is inside the closed shape that has these edges, which can be in any order.
pub fn encloses(edges: [Segment], point: Vector) -> Bool {
  edges.count(edge => is_level_and_right_of(edge, point)) % 2 == 1
}

fn is_level_and_right_of(edge: Segment, point: Vector) -> Bool {
  if (edge.from.y > point.y) == (edge.to.y > point.y) { return false }
  edge.from.toward(edge.to, (point.y - edge.from.y) / (edge.to.y - edge.from.y)).x > point.x
}
