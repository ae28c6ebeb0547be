// A house as it stands, in centimeters.
import json { Json }
import ./dining_table { Table }
import ./furniture { Item, Piece }
import ./geometry { Capsule, Segment, Vector, encloses }
import ./obstacles { Obstacles }

pub const wall_radius = 7.0

pub table Kind | title: Str     | items: [Item] {
  hall         | "hall"         | []
  closet       | "closet"       | []
  dining_room  | "dining room"  | [:sideboard, :plant]
  kitchen      | "kitchen"      | [:stove, :sink]
  parlor       | "parlor"       | [:sofa, :armchair]
  library      | "library"      | [:bookcase, :bookcase, :bookcase]
  conservatory | "conservatory" | [:plant, :plant, :plant]
  music_room   | "music room"   | [:piano, :armchair]
  bathroom     | "bathroom"     | [:bathtub, :sink]
}

pub Kind is Json

// A room, a closet or the hall. Its floor is made of four-cornered patches, and its edges go
// clockwise and run straight across its doorways.
pub data Space { kind: Kind, patches: List<List<Vector>>, edges: List<Segment>, center: Vector }

pub fn Space.contains(self, point: Vector) -> Bool { encloses(@edges, point) }

pub data House {
  number: Int,
  spaces: List<Space>,
  walls: List<Segment>,
  doorways: List<Segment>,
  windows: List<Segment>,
  front_door: Segment,
  furniture: List<Piece>,
  obstacles: Obstacles,
  first_table: Table,
}

pub fn House.rooms(self) -> List<Space> {
  claim every room in result { @has_room(room) }
  claim every space in @spaces {
    if @has_room(space) {
      any room in result { identical(room, space) }
    }
  }

  @spaces.filter(space => space.kind != :hall and space.kind != :closet)
}

pub spec fn House.has_room(self, room: Space) -> Bool {
  room.kind is not :hall | :closet and any space in @spaces { identical(space, room) }
}

// A trip and its recipe only have their room's name, so that has to settle which room it is.
pub fn House.names_each_room_once(self) -> Bool {
  every i, a in @spaces {
    every j, b in @spaces { i == j or a.kind != b.kind or a.kind is :hall | :closet }
  }
}

pub fn House.kind_at(self, point: Vector) -> Kind? {
  @spaces.first_where(space => space.contains(point))?.kind
}

// The table has got to a room once it's in there with its elbow room, and `spare` more all round.
pub fn House.can_set_down(self, table: Table, room: Space, spare: F64 = 0.0) -> Bool {
  claim if spare == 0.0 { result == @has_room_for_chairs(table, room) }

  if not room.contains(table.middle()) { return false }
  var needed = table.elbow_room()
  needed.radius += spare
  room.edges.all(edge => needed.gap_to(Capsule { spine: edge, radius: wall_radius }) >= 0.0)
    and @obstacles.leave_room_for(needed)
}

// The chairs are in the room, clear of all its walls and furniture, and not out through a doorway.
pub spec fn House.has_room_for_chairs(self, table: Table, room: Space) -> Bool {
  chairs = table.elbow_room()
  room.contains(table.middle()) and @obstacles.leave_room_for(chairs) and every edge in room.edges {
    chairs.gap_to(Capsule { spine: edge, radius: wall_radius }) >= 0.0
  }
}
