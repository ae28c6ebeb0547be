// A trip's par, which is how many scuffs Grandma's way leaves.
import ./dining_table { Table }
import ./house { House, Space }
import ./obstacles { Scuff }
import ./scuffs { mark, marked }
import ./walking { Direction }

// How many scuffs a way leaves. The table may go down before its last push, and then the rest of it
// doesn't count.
pub fn par_of(home: House, start: Table, room: Space, way: [Direction]) -> Size {
  claim result == scuffs_once_down(home, start, room, way, []).size

  var scuffs = List<Scuff>(), table = start
  for at, direction in way {
    invariant identical(
      scuffs_once_down(home, table, room, way[at..], scuffs),
      scuffs_once_down(home, start, room, way, []),
    )

    mark(edit scuffs, walking.scuffs_from_push(home.obstacles, table, direction), home.walls)
    table = walking.move(home.obstacles, table, direction) else break
    if home.can_set_down(table, room) { break }
  }

  scuffs.size
}

// The scuffs that a trip ends with, if it has these so far and goes on by this way.
pub spec fn scuffs_once_down(
  home: House,
  table: Table,
  room: Space,
  way: [Direction],
  so_far: [Scuff],
) -> [Scuff] {
  direction = way.first() else return so_far
  scuffs = marked(so_far, walking.scuffs_from_push(home.obstacles, table, direction), home.walls)
  moved = walking.move(home.obstacles, table, direction) else return scuffs
  if home.has_room_for_chairs(moved, room) { return scuffs }
  scuffs_once_down(home, moved, room, way[1..], scuffs)
}
