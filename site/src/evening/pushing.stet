// What one push does to the evening.
part of evening

// The player or Grandma pushes, and the table is set down if that has brought it to its room.
pub fn Evening.push(edit self, direction: Direction, is_grandmas: Bool = false) {
  claim @is_on_same_trip(old self)
  claim if old @phase != :carrying { identical(self, old self) }

  // A trip is helped from Grandma's first step on.
  claim @trip.is_helped == (old @trip.is_helped or (is_grandmas and old @phase == :carrying))
  claim if is_grandmas and old @phase == :carrying { @is_helped_by(old @trip.steps.size) }
  claim every step: Int {
    if old @is_helped_by(step) { @is_helped_by(step) }
  }

  // The table moves whenever there's room to go on or slide, and its path gains just that place. It
  // goes down as soon as its chairs fit.
  spec moved = walking.move_or_slide(old @home.obstacles, old @table, direction)
  claim if old @phase == :carrying and moved is some(table) {
    identical(@table, table)
      and identical(@trip.path, old @trip.path + [table])
      and @phase
        == if @home.has_room_for_chairs(table, @trip.request.room) { :set_down } else { :carrying }
  } else {
    identical(@table, old @table) and identical(@trip.path, old @trip.path) and @phase == old @phase
  }

  // Whoever steers by a way arrives: each push leaves the rest of it, until the table is down.
  claim every way: List<Direction> {
    if old @phase == :carrying
        and way.first() == direction
        and route.is_way(@home, old @table, @trip.request.room, way) {
      @phase == :set_down
        or (way.size > 1 and route.is_way(@home, @table, @trip.request.room, way[1..]))
    }
  }

  // Every place that the push meets is scuffed, no other is, and the scuffs that there were stay.
  spec attempt = walking.attempt(old @table, direction)
  claim if old @phase == :carrying {
    every place: Scuff {
      if @home.obstacles.are_met_at(attempt, place) { is_shown(@trip.scuffs, place, @home.walls) }
    }
  }

  claim every i, scuff in @trip.scuffs {
    i < old @trip.scuffs.size or @home.obstacles.are_met_at(attempt, scuff)
  }

  claim every i, scuff in old @trip.scuffs { identical(@trip.scuffs[i], scuff) }

  // A place only goes without a scuff of its own if one covers it by then.
  claim if old @phase == :carrying {
    places = walking.scuffs_from_push(@home.obstacles, old @table, direction)
    identical(@trip.scuffs, marked(old @trip.scuffs, places, @home.walls))
  }

  if @phase != :carrying { return }
  scuffs_before = @trip.scuffs.size
  mark(edit @trip.scuffs, walking.scuffs_from_push(@home.obstacles, @table, direction), @home.walls)
  next = walking.move_or_slide(@home.obstacles, @table, direction)
  if is_grandmas { @trip.is_helped = true }
  if is_grandmas or next is not none or @trip.scuffs.size > scuffs_before {
    @trip.steps.push(direction)
  }

  @table = next else return
  @trip.path.push(@table)
  if @home.can_set_down(@table, @trip.request.room) {
    @phase = :set_down
    @bookmarks.clear()
  } else {
    @bookmarks.push(bookmark_of(@trip))
  }
}
