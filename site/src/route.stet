// What it means to have found a way to a room.
import ./dining_table { Table }
import ./house { House, Space }
import ./search
import ./walking { Direction }

// Whether a player can take each of these steps, and then set the table down in the room.
pub spec fn is_way(home: House, table: Table, room: Space, steps: [Direction]) -> Bool {
  first = steps.first() else return home.has_room_for_chairs(table, room)
  walking.step(home.obstacles, table, first) is some(moved)
    and is_way(home, moved, room, steps[1..])
}

pub fn leads_to(home: House, start: Table, room: Space, steps: [Direction]) -> Bool {
  claim result == is_way(home, start, room, steps)

  var table = start
  for direction in steps {
    table = walking.step(home.obstacles, table, direction) else return false
  }

  home.can_set_down(table, room)
}

pub fn find(home: House, start: Table, room: Space) -> List<Direction>? {
  claim if result is some(steps) { leads_to(home, start, room, steps) }

  steps = try search.propose(home, start, room)
  if leads_to(home, start, room, steps) { steps } else { none }
}

// A closer look, which can find a way that `find` misses. Earlier rooms are preferred.
pub fn find_closely(home: House, start: Table, rooms: [Space]) -> (Space, List<Direction>)? {
  claim if result is some((room, steps)) {
    leads_to(home, start, room, steps) and any wanted in rooms { identical(wanted, room) }
  }

  (index, steps) = try search.propose_closely(home, start, rooms)
  if leads_to(home, start, rooms[index], steps) { (rooms[index], steps) } else { none }
}

// The table at the start, and after each step that can be taken.
pub fn tables_along(home: House, start: Table, steps: [Direction]) -> List<Table> {
  var tables: List<Table> = [start], table = start
  for direction in steps {
    table = walking.step(home.obstacles, table, direction) else break
    tables.push(table)
  }

  tables
}
