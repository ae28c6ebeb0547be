// How the uncle follows, once the player has moved the front of the table.
import ./dining_table { Table }
import ./geometry { Vector }
import ./obstacles { Obstacles }

// How far he can shuffle to his right in one step, while he goes along with the push or the pull.
const sidesteps = [0.0, 1.0, -1.0, 2.5, -2.5, 4.5, -4.5, 7.0, -7.0, 10.0, -10.0]

// Where each of his possible steps would leave the table.
pub fn choices(table: Table, front: Vector) -> List<Table> {
  // He has eleven: one straight along, and the same five shuffles to either side.
  claim result.size == 11 and is_shuffle(result[0], table, front, 0.0)
  claim every i, width in [1.0, 2.5, 4.5, 7.0, 10.0] {
    is_shuffle(result[2 * i + 1], table, front, width)
      and is_shuffle(result[2 * i + 2], table, front, -width)
  }

  back = table.back()
  right = table.facing.turned_right()
  sidesteps.map(sidestep => {
    Table { front, facing: (front - (back + right * sidestep)).unit(), leaves: table.leaves }
  })
}

// Whether `step` runs from `front` toward the spot that's `width` to the right of where his end
// was.
spec fn is_shuffle(step: Table, table: Table, front: Vector, width: F64) -> Bool {
  spot = table.back() + table.facing.turned_right() * width
  identical(step, Table { ..table, front, facing: (front - spot).unit() })
}

// How far his end is wrenched from where he was holding it, in thousandths of a millimeter.
pub fn strain(before: Table, after: Table) -> Int {
  (before.back().distance_to(after.back()) * 10_000.0).to_int_clamped(0, 1_000_000_000)
}

// The table after he has taken the clear step that strains his grip least, if any step is clear.
pub fn follow(obstacles: Obstacles, table: Table, front: Vector) -> Table? {
  spec steps = choices(table, front)
  claim (result is none) == (every step in steps { not obstacles.allow(step) })
  claim if result is some(taken) {
    obstacles.allow(taken)
      and (any step in steps { identical(step, taken) })
      and every step in steps {
        if obstacles.allow(step) { strain(table, taken) <= strain(table, step) }
      }
  }

  // He never moves the player's end, or loses a leaf.
  claim if result is some(taken) {
    identical(taken.front, front) and taken.leaves == table.leaves
  }

  var easiest: Table? = none
  for step in choices(table, front) {
    if easiest is some(best) and strain(table, best) <= strain(table, step) { continue }
    if obstacles.allow(step) { easiest = step }
  }

  easiest
}
