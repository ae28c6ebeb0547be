// How the family chooses the next room.
import random
import ./dining_table { Table }
import ./house { House, Kind, Space }
import ./route
import ./walking { Direction }

// A room that the family has asked for, and a way to get there from where the table then was.
pub data Request { room: Space, start: Table, way: List<Direction> }

// The family would rather have a room that they haven't tried, and never name the last one again.
pub fn next_request(home: House, table: Table, tried: [Kind]) -> Request? {
  claim (result is not none) == has_somewhere_to_go(home, table, tried)
  claim if result is some(request) {
    identical(request.start, table)
      and home.has_room(request.room)
      and home.obstacles.allow(table)
      and route.leads_to(home, table, request.room, request.way)
      and tried.last() != request.room.kind
  }

  // The second look never takes the place of a way that the first one finds.
  claim if result is some(request) and is_seen_at_first_look(home, table, tried.last()) {
    route.find(home, table, request.room) == request.way
  }

  if not home.obstacles.allow(table) { return none }
  rooms = wishes(home, tried)
  for room in rooms {
    if route.find(home, table, room) is some(way) { return Request { room, start: table, way } }
  }

  (room, way) = try route.find_closely(home, table, rooms)
  Request { room, start: table, way }
}

// The evening starts sensibly, with the dining room.
fn wishes(home: House, tried: [Kind]) -> List<Space> {
  claim every wish in result { home.has_room(wish) and tried.last() != wish.kind }
  claim every room in home.rooms() {
    tried.last() == room.kind or any wish in result { identical(wish, room) }
  }

  var rooms = home.rooms(), rng = random.stream(home.number, 2 + tried.size)
  rng.shuffle(edit rooms)
  rooms.retain(room => tried.last() != room.kind)
  rooms.sorted_by(room => (tried.has(room.kind), room.kind != :dining_room))
}

pub spec fn has_somewhere_to_go(home: House, table: Table, tried: [Kind]) -> Bool {
  home.obstacles.allow(table)
    and (is_seen_at_first_look(home, table, tried.last())
      or route.find_closely(home, table, wishes(home, tried)) is not none)
}

spec fn is_seen_at_first_look(home: House, table: Table, last_room: Kind?) -> Bool {
  any room in home.rooms() {
    last_room != room.kind and route.find(home, table, room) is not none
  }
}
