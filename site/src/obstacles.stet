// Everything in a house that the table can hit.
import ./dining_table { Table }
import ./geometry { Capsule, Segment, Vector }

// An upright box round a shape. Comparing boxes rules out most of the house at little cost.
data Bounds { left: F64, top: F64, right: F64, bottom: F64 }

fn bounds_of(shape: Capsule) -> Bounds {
  from = shape.spine.from
  to = shape.spine.to
  Bounds {
    left: min(from.x, to.x) - shape.radius,
    top: min(from.y, to.y) - shape.radius,
    right: max(from.x, to.x) + shape.radius,
    bottom: max(from.y, to.y) + shape.radius,
  }
}

fn Bounds.meets(self, other: Bounds) -> Bool {
  @left <= other.right and other.left <= @right and @top <= other.bottom and other.top <= @bottom
}

data Obstacle { shape: Capsule, bounds: Bounds }

fn Obstacle.overlaps(self, other: Capsule, its_bounds: Bounds) -> Bool {
  @bounds.meets(its_bounds) and @shape.gap_to(other) < 0.0
}

pub type Obstacles { all: List<Obstacle> }

pub fn Obstacles.new(shapes: [Capsule]) -> Obstacles {
  claim result.all.size == shapes.size
  claim every i, shape in shapes { identical(result.all[i].shape, shape) }

  Obstacles { all: shapes.map(shape => Obstacle { shape, bounds: bounds_of(shape) }) }
}

// Just the ones that are within `reach` of the line between the carriers.
pub fn Obstacles.near(self, table: Table, reach: F64) -> Obstacles {
  area = Capsule { spine: Segment(table.uncle(), table.player()), radius: reach }
  bounds = bounds_of(area)
  Obstacles { all: @all.filter(obstacle => obstacle.overlaps(area, bounds)) }
}

fn Obstacles.hit_by(self, shape: Capsule) -> read Obstacle? {
  bounds = bounds_of(shape)
  @all.first_where(obstacle => obstacle.overlaps(shape, bounds))
}

pub fn Obstacles.leave_room_for(self, shape: Capsule) -> Bool {
  claim result == (every obstacle in @all { not obstacle.overlaps(shape, bounds_of(shape)) })

  @hit_by(shape) is none
}

// Whether the table and both of its carriers are clear of everything.
pub fn Obstacles.allow(self, table: Table) -> Bool {
  // The table is stopped by just the things that it would scuff.
  claim result == (every place: Scuff { not @are_met_at(table, place) })

  table.parts().all(part => @leave_room_for(part))
}

// A mark on the face of a wall or of some furniture. `outward` points away from that face.
pub data Scuff { at: Vector, outward: Vector }

// Whether this is a place where the table or a carrier meets something, by trying to be there.
pub spec fn Obstacles.are_met_at(self, table: Table, place: Scuff) -> Bool {
  any part in table.parts() {
    any obstacle in @all {
      obstacle.overlaps(part, bounds_of(part))
        and identical(place, scuff_on(obstacle.shape, part.spine))
    }
  }
}

// The marks that the table and its carriers would leave by trying to be there. Walls and furniture
// are made of several shapes, so one bump can give several marks, which are close together.
pub fn Obstacles.scuffs_from(self, table: Table) -> List<Scuff> {
  claim every scuff in result { @are_met_at(table, scuff) }
  claim every place: Scuff {
    if @are_met_at(table, place) {
      any scuff in result { identical(scuff, place) }
    }
  }

  table.parts().flat_map(part => @scuffs_by(part))
}

fn Obstacles.scuffs_by(self, part: Capsule) -> List<Scuff> {
  bounds = bounds_of(part)
  hit = @all.filter(obstacle => obstacle.overlaps(part, bounds))
  hit.map(obstacle => scuff_on(obstacle.shape, part.spine))
}

fn scuff_on(obstacle: Capsule, intruder: Segment) -> Scuff {
  spine = obstacle.spine
  places = [spine.from, spine.to, spine.nearest_to(intruder.from), spine.nearest_to(intruder.to)]
  nearest = places.min_by(place => intruder.distance_to(place)) else panic("there are four places")
  outward = (intruder.nearest_to(nearest) - nearest).unit()
  Scuff { at: nearest + outward * obstacle.radius, outward }
}
