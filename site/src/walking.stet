// How a push moves the table. The page looks for ways with these same pushes, so any that it finds
// can be walked.
//
// A *push* is one try at going in a direction, by the player or by Grandma. A *move* is the table's
// going somewhere, which a push may or may not bring about. A *step* is a push that a trip records.
import math { tau }
import ./dining_table { Table }
import ./geometry { Vector }
import ./obstacles { Obstacles, Scuff }
import ./uncle

pub const move_length = 5.0

// A push goes in one of 32 directions, which are counted clockwise from east.
const direction_count = 32
pub type Direction = Int where 0 <= it < direction_count

const push_vectors: List<Vector> = List.filled_by(direction_count, direction => {
  angle = tau * F64(direction) / F64(direction_count)
  Vector(angle.cos(), angle.sin()) * move_length
})

pub fn direction_of(vector: Vector) -> Direction {
  notches = (vector.degrees() / 360.0 * F64(direction_count)).round()
  notches.to_int_clamped(-direction_count, direction_count).floor_mod(direction_count)
}

// The player stops this near to a target, so as not to dither round it. A slide can be 73 degrees
// off course, and from within 8.6 cm it would end further away than it began.
const near_enough = 9.0

// This is none once the player has arrived.
pub fn direction_toward(front: Vector, target: Vector) -> Direction? {
  if front.distance_to(target) > near_enough { direction_of(target - front) } else { none }
}

// The table after a push, or none if there's no room to go just that way.
pub fn move(obstacles: Obstacles, table: Table, direction: Direction) -> Table? {
  claim if result is some(moved) { obstacles.allow(moved) and moved.leaves == table.leaves }
  claim identical(result, uncle.follow(obstacles, table, table.front + push_vectors[direction]))

  uncle.follow(obstacles, table, table.front + push_vectors[direction])
}

// A player who can't go straight on veers by this many directions, and so slides along the wall.
// Each is less than a quarter turn, so that pushing into a corner comes to a stop.
const veers = [0, 1, -1, 2, -2, 3, -3, 4, -4, 5, -5, 6, -6]

pub fn move_or_slide(obstacles: Obstacles, table: Table, direction: Direction) -> Table? {
  claim if result is some(moved) { obstacles.allow(moved) and moved.leaves == table.leaves }
  claim result is none or any taken: Direction { identical(result, move(obstacles, table, taken)) }
  claim if move(obstacles, table, direction) is not none {
    identical(result, move(obstacles, table, direction))
  }

  // A slide goes up to six directions to either side, and no further aside than it has to.
  claim (result is none)
    == (every veer in -6..=6 { veered(obstacles, table, direction, veer) is none })
  claim result is none or any veer in -6..=6 {
    identical(result, veered(obstacles, table, direction, veer))
      and is_blocked_within(obstacles, table, direction, veer)
  }

  for veer in veers {
    moved = move(obstacles, table, (direction + veer).floor_mod(direction_count))
    prove is_blocked_within(obstacles, table, direction, veer)
    prove identical(moved, veered(obstacles, table, direction, veer))
    if moved is not none { return moved }
  }

  none
}

spec fn veered(obstacles: Obstacles, table: Table, direction: Direction, veer: Int) -> Table? {
  move(obstacles, table, (direction + veer).floor_mod(32))
}

// Whether there's no room for any move that veers less than this, to either side.
spec fn is_blocked_within(
  obstacles: Obstacles,
  table: Table,
  direction: Direction,
  veer: Int,
) -> Bool {
  every less in -6..=6 {
    less.abs() >= veer.abs() or veered(obstacles, table, direction, less) is none
  }
}

// Where a push would take the table if nothing were in the way.
pub fn attempt(table: Table, direction: Direction) -> Table {
  front = table.front + push_vectors[direction]
  Table { front, facing: (front - table.back()).unit(), leaves: table.leaves }
}

// A push leaves a scuff on whatever makes either carrier stop or move aside.
pub fn scuffs_from_push(obstacles: Obstacles, table: Table, direction: Direction) -> List<Scuff> {
  obstacles.scuffs_from(attempt(table, direction))
}
