// What it means to have found a way to a room.
import ./dining_table { Table }
import ./house { House, Space }
import ./search
import ./walking { Direction }

// Whether a player can make each of these pushes, and then set the table down in the room.
pub spec fn is_way(home: House, table: Table, room: Space, way: [Direction]) -> Bool {
  first = way.first() else return home.has_room_for_chairs(table, room)
  walking.move(home.obstacles, table, first) is some(moved) and is_way(home, moved, room, way[1..])
}

pub fn leads_to(home: House, start: Table, room: Space, way: [Direction]) -> Bool {
  claim result == is_way(home, start, room, way)

  var table = start
  for direction in way {
    table = walking.move(home.obstacles, table, direction) else return false
  }

  home.can_set_down(table, room)
}

pub fn find(home: House, start: Table, room: Space) -> List<Direction>? {
  claim if result is some(way) { leads_to(home, start, room, way) }

  way = try search.propose(home, start, room)
  if leads_to(home, start, room, way) { way } else { none }
}

// A closer look, which can find a way that `find` misses. Earlier rooms are preferred.
pub fn find_closely(home: House, start: Table, rooms: [Space]) -> (Space, List<Direction>)? {
  claim if result is some((room, way)) {
    leads_to(home, start, room, way) and any wanted in rooms { identical(wanted, room) }
  }

  (index, way) = try search.propose_closely(home, start, rooms)
  if leads_to(home, start, rooms[index], way) { (rooms[index], way) } else { none }
}

// The table at the start, and after each of these pushes that has room.
pub fn tables_along(home: House, start: Table, way: [Direction]) -> List<Table> {
  var tables: List<Table> = [start], table = start
  for direction in way {
    table = walking.move(home.obstacles, table, direction) else break
    tables.push(table)
  }

  tables
}
