// The record of carrying the table to one room.
import json { Json }
import ./dining_table { Table }
import ./house { House, Kind }
import ./obstacles { Scuff }
import ./par { par_of, scuffs_once_down }
import ./requests { Request }
import ./scuffs { marked }
import ./walking { Direction }

// `par` is how many scuffs the request's way leaves. `steps` has each push that moved the table,
// left a scuff or was Grandma's, and `path` has the table as it was after each move.
pub data Trip {
  request: Request,
  par: Size,
  steps: List<Direction> = [],
  path: List<Table> = [],
  scuffs: List<Scuff> = [],
  is_helped: Bool = false,
}

pub fn Trip.new(home: House, take request: Request) -> Trip {
  par = par_of(home, request.start, request.room, request.way)
  Trip { request, par }
}

pub fn Trip.room(self) -> Kind { @request.room.kind }

// All that's needed to make a trip again, since the same steps have the same result.
pub data Recipe {
  to: Kind,
  way: List<Direction>,
  steps: List<Direction>,
  // The player has steered, and Grandma hasn't. Recipes from before there were stars don't say, so
  // the trips that they had finished count as helped.
  is_steered_alone: Bool = false,
}

// Kept evenings have always called the steps "steering".
pub Recipe is Json { steps as "steering" }

pub fn Trip.recipe(self) -> Recipe {
  is_steered_alone = not @steps.is_empty() and not @is_helped
  Recipe { to: @room(), way: @request.way, steps: @steps, is_steered_alone }
}

// How a trip stands against Grandma's, which is final once the table is down.
pub table Outcome | has_star: Bool {
  helped          | false
  over_par        | false
  matched         | true
  beaten          | true
}

pub fn Trip.outcome(self) -> Outcome {
  claim result.has_star == (not @is_helped and @scuffs.size <= @par)

  if @is_helped { return :helped }
  if @scuffs.size > @par { return :over_par }
  if @scuffs.size == @par { :matched } else { :beaten }
}

pub fn Trip.meters(self) -> F64 { F64(@path.size) * walking.move_length / 100.0 }

pub fn Trip.has_begun(self) -> Bool { not @steps.is_empty() }

// How far a trip had got at some moment. A trip only grows, so that's enough to go back there.
pub data Bookmark { steps: Size = 0, moves: Size = 0, scuffs: Size = 0, is_helped: Bool = false }

pub fn Trip.bookmark(self) -> Bookmark {
  Bookmark { steps: @steps.size, moves: @path.size, scuffs: @scuffs.size, is_helped: @is_helped }
}

// Whether the bookmark is from just after one of this trip's moves.
pub spec fn Trip.arrived_at(self, bookmark: Bookmark, home: House) -> Bool {
  0 < bookmark.steps <= @steps.size
    and bookmark.moves <= @path.size
    and bookmark.scuffs <= @scuffs.size
    and identical(@path[..bookmark.moves], path_of(home, @request.start, @steps[..bookmark.steps]))
    and identical(@scuffs[..bookmark.scuffs], scuffs_of(home, @request.start, @steps[..bookmark.steps]))
    and path_of(home, @request.start, @steps[..bookmark.steps - 1]).size < bookmark.moves
}

// Whether this trip is the first part of another.
pub spec fn Trip.is_beginning_of(self, whole: Trip) -> Bool {
  @steps.size <= whole.steps.size
    and @path.size <= whole.path.size
    and @scuffs.size <= whole.scuffs.size
    and identical(@request.start, whole.request.start)
    and identical(@steps, whole.steps[..@steps.size])
    and identical(@path, whole.path[..@path.size])
    and identical(@scuffs, whole.scuffs[..@scuffs.size])
}

pub fn Trip.go_back_to(edit self, bookmark: Bookmark) {
  @steps.truncate(bookmark.steps)
  @path.truncate(bookmark.moves)
  @scuffs.truncate(bookmark.scuffs)
  @is_helped = bookmark.is_helped
}

pub spec fn Trip.is_fresh(self) -> Bool {
  @steps.is_empty() and @path.is_empty() and @scuffs.is_empty() and not @is_helped
}

// Whether its par is what its way leaves, and it's only helped if a step has been taken.
pub spec fn Trip.is_scored_fairly(self, home: House) -> Bool {
  not (@is_helped and @steps.is_empty())
    and home.has_room(@request.room)
    and @par == scuffs_once_down(home, @request.start, @request.room, @request.way, []).size
}

pub proof fn a_recipe_settles_the_score(home: House, a: Trip, b: Trip) {
  require home.names_each_room_once() and a.is_scored_fairly(home) and b.is_scored_fairly(home)
  require a.recipe() == b.recipe() and identical(a.request.start, b.request.start)
  claim identical(a.request, b.request) and a.par == b.par and a.is_helped == b.is_helped
}

// Whether the path and the scuffs are just those that the steps give.
pub spec fn Trip.follows_its_steps(self, home: House) -> Bool {
  identical(@path, path_of(home, @request.start, @steps))
    and identical(@scuffs, scuffs_of(home, @request.start, @steps))
}

pub spec fn path_of(home: House, start: Table, steps: [Direction]) -> [Table] {
  direction = steps.last() else return []
  so_far = path_of(home, start, steps[..steps.size - 1])
  next = walking.move_or_slide(home.obstacles, so_far.last() else start, direction)
  if next is some(table) { so_far + [table] } else { so_far }
}

pub proof fn a_path_only_grows(home: House, start: Table, steps: [Direction], count: Int) {
  require 0 <= count <= steps.size

  spec part = path_of(home, start, steps[..count])
  spec whole = path_of(home, start, steps)
  claim part.size <= whole.size and identical(part, whole[..part.size])

  if count < steps.size {
    a_path_only_grows(home, start, steps[..steps.size - 1], count)
  }
}

pub spec fn scuffs_of(home: House, start: Table, steps: [Direction]) -> [Scuff] {
  direction = steps.last() else return []
  earlier = steps[..steps.size - 1]
  table = path_of(home, start, earlier).last() else start
  places = walking.scuffs_from_push(home.obstacles, table, direction)
  marked(scuffs_of(home, start, earlier), places, home.walls)
}

pub fn Trip.end(self) -> Table { @path.last() else @request.start }
