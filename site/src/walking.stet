// The player's steps. The page looks for routes with these same steps, so any that it finds can be
// walked.
import math { tau }
import ./dining_table { Table }
import ./geometry { Vector }
import ./obstacles { Obstacles, Scuff }
import ./uncle

pub const step_length = 5.0

// A step goes in one of 32 directions, which are counted clockwise from east.
const direction_count = 32
pub type Direction = Int where 0 <= it < direction_count

const step_vectors: List<Vector> = List.filled_by(direction_count, direction => {
  angle = tau * F64(direction) / F64(direction_count)
  Vector(angle.cos(), angle.sin()) * step_length
})

pub fn direction_of(vector: Vector) -> Direction {
  notches = (vector.degrees() / 360.0 * F64(direction_count)).round()
  notches.to_int_clamped(-direction_count, direction_count).floor_mod(direction_count)
}

// The player stops this near to a target, so as not to dither round it. A slide can be 73 degrees
// off course, and from within 8.6 cm it would end further away than it began.
const near_enough = 9.0

// This is none once the player has arrived.
pub fn direction_toward(front: Vector, target: Vector) -> Direction? {
  if front.distance_to(target) > near_enough { direction_of(target - front) } else { none }
}

// The table after one step, or none if there's no room to take it.
pub fn step(obstacles: Obstacles, table: Table, direction: Direction) -> Table? {
  claim if result is some(moved) { obstacles.allow(moved) and moved.leaves == table.leaves }
  claim identical(result, uncle.follow(obstacles, table, table.front + step_vectors[direction]))

  uncle.follow(obstacles, table, table.front + step_vectors[direction])
}

// A player who can't go straight on veers by this many directions, and so slides along the wall.
// Each is less than a quarter turn, so that pushing into a corner comes to a stop.
const veers = [0, 1, -1, 2, -2, 3, -3, 4, -4, 5, -5, 6, -6]

pub fn step_or_slide(obstacles: Obstacles, table: Table, direction: Direction) -> Table? {
  claim if result is some(moved) { obstacles.allow(moved) and moved.leaves == table.leaves }
  claim result is none or any taken: Direction { identical(result, step(obstacles, table, taken)) }
  claim if step(obstacles, table, direction) is not none {
    identical(result, step(obstacles, table, direction))
  }

  // A slide goes up to six directions to either side, and no further aside than it has to.
  claim (result is none)
    == (every veer in -6..=6 { veered(obstacles, table, direction, veer) is none })
  claim result is none or any veer in -6..=6 {
    identical(result, veered(obstacles, table, direction, veer))
      and is_blocked_within(obstacles, table, direction, veer)
  }

  for veer in veers {
    moved = step(obstacles, table, (direction + veer).floor_mod(direction_count))
    prove is_blocked_within(obstacles, table, direction, veer)
    prove identical(moved, veered(obstacles, table, direction, veer))
    if moved is not none { return moved }
  }

  none
}

spec fn veered(obstacles: Obstacles, table: Table, direction: Direction, veer: Int) -> Table? {
  step(obstacles, table, (direction + veer).floor_mod(32))
}

// Whether there's no room for any step that veers less than this, to either side.
spec fn is_blocked_within(
  obstacles: Obstacles,
  table: Table,
  direction: Direction,
  veer: Int,
) -> Bool {
  every less in -6..=6 {
    less.abs() >= veer.abs() or veered(obstacles, table, direction, less) is none
  }
}

// Where a step would take the table if nothing were in the way.
pub fn attempt(table: Table, direction: Direction) -> Table {
  front = table.front + step_vectors[direction]
  Table { front, facing: (front - table.back()).unit(), leaves: table.leaves }
}

// A step leaves a scuff on whatever makes either carrier stop or step aside.
pub fn scuffs_from_step(obstacles: Obstacles, table: Table, direction: Direction) -> List<Scuff> {
  obstacles.scuffs_from(attempt(table, direction))
}
