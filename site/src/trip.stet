// The record of carrying the table to one room.
import json { Json }
import ./dining_table { Table }
import ./geometry { Segment }
import ./house { House, Kind, Space }
import ./obstacles { Scuff }
import ./walking { Direction }

// One scuff covers this much wall each way, so a scrape leaves a row of them.
const scuff_reach = 40.0

// Whatever left a scuff reached further out from it than this, so that far out there's open floor.
const standoff = 30.0

// `way` is the one that was found for it, which leaves `par` scuffs. `steps` has each push that
// moved the table, left a scuff or was Grandma's, and `path` has the table as it was after each
// move.
pub data Trip {
  to: Kind,
  start: Table,
  way: List<Direction> = [],
  par: Size = 0,
  steps: List<Direction> = [],
  path: List<Table> = [],
  scuffs: List<Scuff> = [],
  is_helped: Bool = false,
}

// All that's needed to make a trip again, since the same steps have the same result.
pub data Recipe {
  to: Kind,
  way: List<Direction>,
  steps: List<Direction>,
  // The player has steered, and Grandma hasn't. Recipes from before there were stars don't say, so
  // the trips that they had finished count as helped.
  is_steered_alone: Bool = false,
}

// Kept evenings have always called the steps "steering".
pub Recipe is Json { steps as "steering" }

pub fn Trip.recipe(self) -> Recipe {
  is_steered_alone = not @steps.is_empty() and not @is_helped
  Recipe { to: @to, way: @way, steps: @steps, is_steered_alone }
}

// How a trip stands against Grandma's, which is final once the table is down.
pub table Outcome | has_star: Bool {
  helped          | false
  over_par        | false
  matched         | true
  beaten          | true
}

pub fn Trip.outcome(self) -> Outcome {
  claim result.has_star == (not @is_helped and @scuffs.size <= @par)

  if @is_helped { return :helped }
  if @scuffs.size > @par { return :over_par }
  if @scuffs.size == @par { :matched } else { :beaten }
}

pub fn Trip.meters(self) -> F64 { F64(@path.size) * walking.move_length / 100.0 }

pub fn Trip.has_begun(self) -> Bool { not @steps.is_empty() }

// How far a trip had got at some moment. A trip only grows, so that's enough to go back there.
pub data Bookmark { steps: Size = 0, moves: Size = 0, scuffs: Size = 0, is_helped: Bool = false }

pub fn Trip.bookmark(self) -> Bookmark {
  Bookmark { steps: @steps.size, moves: @path.size, scuffs: @scuffs.size, is_helped: @is_helped }
}

// Whether the bookmark is from just after one of this trip's moves.
pub spec fn Trip.arrived_at(self, bookmark: Bookmark, home: House) -> Bool {
  0 < bookmark.steps <= @steps.size
    and bookmark.moves <= @path.size
    and bookmark.scuffs <= @scuffs.size
    and identical(@path[..bookmark.moves], path_of(home, @start, @steps[..bookmark.steps]))
    and identical(@scuffs[..bookmark.scuffs], scuffs_of(home, @start, @steps[..bookmark.steps]))
    and path_of(home, @start, @steps[..bookmark.steps - 1]).size < bookmark.moves
}

// Whether this trip is the first part of another.
pub spec fn Trip.is_beginning_of(self, whole: Trip) -> Bool {
  @steps.size <= whole.steps.size
    and @path.size <= whole.path.size
    and @scuffs.size <= whole.scuffs.size
    and identical(@start, whole.start)
    and identical(@steps, whole.steps[..@steps.size])
    and identical(@path, whole.path[..@path.size])
    and identical(@scuffs, whole.scuffs[..@scuffs.size])
}

pub fn Trip.go_back_to(edit self, bookmark: Bookmark) {
  @steps.truncate(bookmark.steps)
  @path.truncate(bookmark.moves)
  @scuffs.truncate(bookmark.scuffs)
  @is_helped = bookmark.is_helped
}

pub spec fn Trip.is_fresh(self) -> Bool {
  @steps.is_empty() and @path.is_empty() and @scuffs.is_empty() and not @is_helped
}

// Scuffs each of these places, unless a scuff covers it by then.
pub fn Trip.mark(edit self, places: [Scuff], walls: [Segment]) {
  claim identical(@scuffs, marked(old @scuffs, places, walls))
  claim every place in places { @shows(place, walls) }
  claim every i, scuff in @scuffs {
    i < old @scuffs.size or any place in places { identical(place, scuff) }
  }

  for place in places {
    if not @scuffs.any(earlier => covers(earlier, place, walls)) { @scuffs.push(place) }
  }
}

pub spec fn marked(scuffs: [Scuff], places: [Scuff], walls: [Segment]) -> [Scuff] {
  place = places.last() else return scuffs
  so_far = marked(scuffs, places[..places.size - 1], walls)
  if so_far.any(earlier => covers(earlier, place, walls)) { so_far } else { so_far + [place] }
}

// How many scuffs a way leaves. The table may go down before its last push, and then the rest of it
// doesn't count.
pub fn par_of(home: House, start: Table, room: Space, way: [Direction]) -> Size {
  claim result == scuffs_once_down(home, start, room, way, []).size

  var trial = Trip { to: room.kind, start }, table = start
  for at, direction in way {
    invariant identical(
      scuffs_once_down(home, table, room, way[at..], trial.scuffs),
      scuffs_once_down(home, start, room, way, []),
    )

    trial.mark(walking.scuffs_from_push(home.obstacles, table, direction), home.walls)
    table = walking.move(home.obstacles, table, direction) else break
    if home.can_set_down(table, room) { break }
  }

  trial.scuffs.size
}

// The scuffs that a trip ends with, if it has these so far and goes on by this way.
pub spec fn scuffs_once_down(
  home: House,
  table: Table,
  room: Space,
  way: [Direction],
  so_far: [Scuff],
) -> [Scuff] {
  direction = way.first() else return so_far
  scuffs = marked(so_far, walking.scuffs_from_push(home.obstacles, table, direction), home.walls)
  moved = walking.move(home.obstacles, table, direction) else return scuffs
  if home.has_room_for_chairs(moved, room) { return scuffs }
  scuffs_once_down(home, moved, room, way[1..], scuffs)
}

// Whether its par is what its way leaves, and it's only helped if a step has been taken.
pub spec fn Trip.is_scored_fairly(self, home: House) -> Bool {
  not (@is_helped and @steps.is_empty()) and any room in home.spaces {
    home.has_room(room)
      and room.kind == @to
      and @par == scuffs_once_down(home, @start, room, @way, []).size
  }
}

pub proof fn a_recipe_settles_the_score(home: House, a: Trip, b: Trip) {
  require home.names_each_room_once() and a.is_scored_fairly(home) and b.is_scored_fairly(home)
  require a.recipe() == b.recipe() and identical(a.start, b.start)
  claim a.par == b.par and a.is_helped == b.is_helped
}

// Whether the path and the scuffs are just those that the steps give.
pub spec fn Trip.follows_its_steps(self, home: House) -> Bool {
  identical(@path, path_of(home, @start, @steps))
    and identical(@scuffs, scuffs_of(home, @start, @steps))
}

pub spec fn path_of(home: House, start: Table, steps: [Direction]) -> [Table] {
  direction = steps.last() else return []
  so_far = path_of(home, start, steps[..steps.size - 1])
  next = walking.move_or_slide(home.obstacles, so_far.last() else start, direction)
  if next is some(table) { so_far + [table] } else { so_far }
}

pub proof fn a_path_only_grows(home: House, start: Table, steps: [Direction], count: Int) {
  require 0 <= count <= steps.size

  spec part = path_of(home, start, steps[..count])
  spec whole = path_of(home, start, steps)
  claim part.size <= whole.size and identical(part, whole[..part.size])

  if count < steps.size {
    a_path_only_grows(home, start, steps[..steps.size - 1], count)
  }
}

pub spec fn scuffs_of(home: House, start: Table, steps: [Direction]) -> [Scuff] {
  direction = steps.last() else return []
  earlier = steps[..steps.size - 1]
  table = path_of(home, start, earlier).last() else start
  places = walking.scuffs_from_push(home.obstacles, table, direction)
  marked(scuffs_of(home, start, earlier), places, home.walls)
}

pub fn Trip.end(self) -> Table { @path.last() else @start }

// Whether a place has a scuff of its own, or one that covers it.
pub spec fn Trip.shows(self, place: Scuff, walls: [Segment]) -> Bool {
  any scuff in @scuffs { identical(scuff, place) or covers(scuff, place, walls) }
}

pub spec fn Trip.counts_no_bump_twice(self, walls: [Segment]) -> Bool {
  every i, earlier in @scuffs {
    every j, later in @scuffs { i >= j or not covers(earlier, later, walls) }
  }
}

// A scuff doesn't cover one that's on the other side of a wall.
fn covers(earlier: Scuff, later: Scuff, walls: [Segment]) -> Bool {
  earlier.at.distance_to(later.at) < scuff_reach
    and earlier.outward.dot(later.outward) > -0.5
    and not is_wall_between(earlier, later, walls)
}

// This looks from in front of each scuff, so that it sees round a corner or a door frame.
fn is_wall_between(a: Scuff, b: Scuff, walls: [Segment]) -> Bool {
  line = Segment(a.at + a.outward * standoff, b.at + b.outward * standoff)
  walls.any(wall => wall.crosses(line))
}
