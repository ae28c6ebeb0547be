// How far it is to one spot from everywhere else, for someone who isn't carrying anything.
import ./geometry { Vector, circle }
import ./obstacles { Obstacles }

const spacing = 25.0
const walker_radius = 18.0
const moves = [(1, 0), (0, 1), (-1, 0), (0, -1), (1, 1), (-1, 1), (-1, -1), (1, -1)]

type Spot = (Int, Int)

pub type Distances { by_spot: Map<Spot, F64> }

// This spreads out until it meets walls, so `goal` has to be indoors.
pub fn Distances.to(goal: Vector, obstacles: Obstacles) -> Distances {
  var by_spot = Map<Spot, F64>(), edge = Deque<(Spot, F64)>()
  edge.push_back((spot_near(goal), 0.0))
  while edge.pop_front() is some((spot, distance)) {
    if by_spot.has(spot) { continue }
    if not obstacles.leave_room_for(circle(point_at(spot), walker_radius)) { continue }
    by_spot[spot] = distance
    for move in moves {
      edge.push_back(((spot.0 + move.0, spot.1 + move.1), distance + point_at(move).length()))
    }
  }

  Distances { by_spot }
}

pub fn Distances.from(self, point: Vector) -> F64? { @by_spot.get(spot_near(point)) }

fn point_at(spot: Spot) -> Vector { Vector(F64(spot.0), F64(spot.1)) * spacing }
fn spot_near(point: Vector) -> Spot { (notch(point.x, spacing), notch(point.y, spacing)) }

// Which multiple of `size` is nearest to `value`.
pub fn notch(value: F64, size: F64) -> Int { (value / size).round().to_int_clamped(-999, 999) }
