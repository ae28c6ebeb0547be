// The record of carrying the table to one room.
import json { Json }
import ./dining_table { Table }
import ./house { House, Kind }
import ./obstacles { Scuff }
import ./par { par_of, scuffs_once_down }
import ./requests { Request }
import ./scuffs { has_no_bump_twice, marked }
import ./walking { Direction }

// `par` is how many scuffs the request's way leaves. `steps` has each push that moved the table,
// left a scuff or was Grandma's, and `path` has the table as it was after each move.
pub data Trip {
  request: Request,
  par: Size,
  steps: List<Direction> = [],
  path: List<Table> = [],
  scuffs: List<Scuff> = [],
  is_helped: Bool = false,
}

pub fn Trip.new(home: House, take request: Request) -> Trip {
  par = par_of(home, request.start, request.room, request.way)
  Trip { request, par }
}

pub fn Trip.room(self) -> Kind { @request.room.kind }

// All that's needed to make a trip again, since the same steps have the same result.
pub data Recipe {
  to: Kind,
  way: List<Direction>,
  steps: List<Direction>,
  // The player has steered, and Grandma hasn't. Recipes from before there were stars don't say, so
  // the trips that they had finished count as helped.
  is_steered_alone: Bool = false,
}

// Kept evenings have always called the steps "steering".
pub Recipe is Json { steps as "steering" }

pub fn Trip.recipe(self) -> Recipe {
  is_steered_alone = not @steps.is_empty() and not @is_helped
  Recipe { to: @room(), way: @request.way, steps: @steps, is_steered_alone }
}

// How a trip stands against Grandma's, which is final once the table is down.
pub table Outcome | has_star: Bool {
  helped          | false
  over_par        | false
  matched         | true
  beaten          | true
}

pub fn Trip.outcome(self) -> Outcome {
  claim result.has_star == (not @is_helped and @scuffs.size <= @par)

  if @is_helped { return :helped }
  if @scuffs.size > @par { return :over_par }
  if @scuffs.size == @par { :matched } else { :beaten }
}

pub fn Trip.meters(self) -> F64 { F64(@path.size) * walking.move_length / 100.0 }

pub fn Trip.has_begun(self) -> Bool { not @steps.is_empty() }

pub spec fn Trip.is_fresh(self) -> Bool {
  @steps.is_empty() and @path.is_empty() and @scuffs.is_empty() and not @is_helped
}

pub spec fn Trip.keeps_the_rules(self, home: House) -> Bool {
  Request { room, start, way } = @request

  // Its room is in this house, and isn't the hall or a closet.
  home.has_room(room)
    // Its par is what Grandma's way leaves, and it's only helped if it has a step.
    and @par == scuffs_once_down(home, start, room, way, []).size
    and not (@is_helped and @steps.is_empty())
    // Its steps account for every move and scuff.
    and identical(@path, path_of(home, start, @steps))
    and identical(@scuffs, scuffs_of(home, start, @steps))
    // No scuff is covered by an earlier one, even from the same push.
    and has_no_bump_twice(@scuffs, home.walls)
}

pub proof fn a_recipe_settles_the_score(home: House, a: Trip, b: Trip) {
  require home.names_each_room_once() and a.keeps_the_rules(home) and b.keeps_the_rules(home)
  require a.recipe() == b.recipe() and identical(a.request.start, b.request.start)
  claim identical(a.request, b.request) and a.par == b.par and a.is_helped == b.is_helped
}

pub spec fn path_of(home: House, start: Table, steps: [Direction]) -> [Table] {
  direction = steps.last() else return []
  so_far = path_of(home, start, steps[..steps.size - 1])
  next = walking.move_or_slide(home.obstacles, so_far.last() else start, direction)
  if next is some(table) { so_far + [table] } else { so_far }
}

pub proof fn a_path_only_grows(home: House, start: Table, steps: [Direction], count: Int) {
  require 0 <= count <= steps.size

  spec part = path_of(home, start, steps[..count])
  spec whole = path_of(home, start, steps)
  claim part.size <= whole.size and identical(part, whole[..part.size])

  if count < steps.size {
    a_path_only_grows(home, start, steps[..steps.size - 1], count)
  }
}

pub spec fn scuffs_of(home: House, start: Table, steps: [Direction]) -> [Scuff] {
  direction = steps.last() else return []
  earlier = steps[..steps.size - 1]
  table = path_of(home, start, earlier).last() else start
  places = walking.scuffs_from_push(home.obstacles, table, direction)
  marked(scuffs_of(home, start, earlier), places, home.walls)
}

pub fn Trip.end(self) -> Table { @path.last() else @request.start }
