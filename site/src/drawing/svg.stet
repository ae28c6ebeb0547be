// The text that SVG's attributes take. The drawings carry their own colors, and don't get them from
// the style sheet, so that a saved picture looks the same by itself.
import ../geometry { Capsule, Segment, Vector }

pub const ink: Literal = "#3a2620"
pub const cream: Literal = "#fff6e3"
pub const serif: Literal = "'Iowan Old Style', 'Palatino Linotype', Georgia, serif"

fn pair(point: Vector) -> Text { "{point.x.to_fixed(1)} {point.y.to_fixed(1)}" }

// Each thing is drawn at the origin, facing east. This transform puts it in its place.
pub fn placed(at: Vector, facing: Vector) -> Text {
  "{moved(at)} rotate({facing.degrees().to_fixed(2)})"
}

pub fn moved(to: Vector) -> Text { "translate({pair(to)})" }

pub fn polyline(points: [Vector]) -> Text {
  if points.is_empty() { "" } else { "M" + points.map(point => pair(point)).join("L") }
}

pub fn lines(segments: [Segment]) -> Text {
  segments.map(segment => polyline([segment.from, segment.to])).join("")
}

pub fn polygons(shapes: [List<Vector>]) -> Text {
  shapes.map(corners => polyline(corners) + "Z").join("")
}

pub fn capsule(shape: Capsule) -> Text {
  Segment { from, to } = shape.spine
  side = shape.spine.direction().turned_right() * shape.radius
  arc = "A{shape.radius} {shape.radius} 0 0 1 "
  "{polyline([from - side, to - side])}{arc}{pair(to + side)}L{pair(from + side)}{arc}{pair(from - side)}Z"
}
