// How the uncle follows, once the player has moved the front of the table.
import ./dining_table { Table }
import ./geometry { Vector }
import ./obstacles { Obstacles }

// How far he can shuffle to his right in one move, while he goes along with the table.
const shuffles = [0.0, 1.0, -1.0, 2.5, -2.5, 4.5, -4.5, 7.0, -7.0, 10.0, -10.0]

// Where each of his possible moves would leave the table.
pub fn choices(table: Table, front: Vector) -> List<Table> {
  // He has eleven: one straight along, and the same five shuffles to either side.
  claim result.size == 11 and is_shuffle(result[0], table, front, 0.0)
  claim every i, width in [1.0, 2.5, 4.5, 7.0, 10.0] {
    is_shuffle(result[2 * i + 1], table, front, width)
      and is_shuffle(result[2 * i + 2], table, front, -width)
  }

  back = table.back()
  right = table.facing.turned_right()
  shuffles.map(shuffle => {
    Table { front, facing: (front - (back + right * shuffle)).unit(), leaves: table.leaves }
  })
}

// Whether `move` runs from `front` toward the spot that's `width` to the right of where his end
// was.
spec fn is_shuffle(move: Table, table: Table, front: Vector, width: F64) -> Bool {
  spot = table.back() + table.facing.turned_right() * width
  identical(move, Table { ..table, front, facing: (front - spot).unit() })
}

// How far his end is wrenched from where he was holding it, in thousandths of a millimeter.
pub fn strain(before: Table, after: Table) -> Int {
  (before.back().distance_to(after.back()) * 10_000.0).to_int_clamped(0, 1_000_000_000)
}

// The table after he has taken the clear move that strains his grip least, if any move is clear.
pub fn follow(obstacles: Obstacles, table: Table, front: Vector) -> Table? {
  spec moves = choices(table, front)
  claim (result is none) == (every move in moves { not obstacles.allow(move) })
  claim if result is some(taken) {
    obstacles.allow(taken)
      and (any move in moves { identical(move, taken) })
      and every move in moves {
        if obstacles.allow(move) { strain(table, taken) <= strain(table, move) }
      }
  }

  // He never moves the player's end, or loses a leaf.
  claim if result is some(taken) {
    identical(taken.front, front) and taken.leaves == table.leaves
  }

  var easiest: Table? = none
  for move in choices(table, front) {
    if easiest is some(best) and strain(table, best) <= strain(table, move) { continue }
    if obstacles.allow(move) { easiest = move }
  }

  easiest
}
