// The course of one evening, from the first request to the meal. Only this file can change an
// Evening, so its claims hold whatever the page does.
import ./dining_table { Seat, Table, seat_numbered, seats }
import ./family { Party, Relative }
import ./house { House, Kind }
import ./obstacles { Scuff }
import ./par { scuffs_once_down }
import ./requests { Request, has_somewhere_to_go, next_request }
import ./route
import ./scuffs { has_no_bump_twice, is_shown, mark, marked }
import ./trip { Bookmark, Recipe, Trip, a_recipe_settles_the_score, path_of, scuffs_of }
import ./walking { Direction }

const moves_in_a_meter = 20

pub type Phase = carrying | set_down | dining
pub data Guest { key relative: Relative, seat: Seat }

pub type Evening {
  pub readonly home: House,
  pub readonly table: Table,
  pub readonly phase: Phase = :carrying,
  pub readonly guests: List<Guest>,
  pub readonly newcomers: Party? = none,
  pub readonly trip: Trip,
  pub readonly earlier_trips: List<Trip> = [],
  // There's one from just after each move of this trip, until the table is down.
  bookmarks: List<Bookmark> = [],
}
  // There's a way to the room that's requested, for a table of just this length.
  claim route.leads_to(@home, @trip.request.start, @trip.request.room, @trip.request.way)
  claim @trip.request.start.leaves == @table.leaves
  // That room is in this house, and isn't the hall or a closet.
  claim @home.has_room(@trip.request.room)
  // Neither the table nor a carrier is ever in a wall.
  claim @home.obstacles.allow(@table) and @home.obstacles.allow(@trip.request.start)
  // The table's seats are given out in order, one each, until there are none left.
  claim @guests.size == 4 + 2 * @table.leaves
  claim every i, guest in @guests { guest.seat == seat_numbered(i) }
  // The guests are the hosts, and then everyone who has come.
  claim every i, guest in @guests { guest.relative == family.guest_numbered(@home.number, i) }
  // Nobody is asked to eat with their chair in a wall, in the furniture or in the hall.
  claim @phase == :carrying or @home.has_room_for_chairs(@table, @trip.request.room)
  // No scuff is covered by an earlier one of its trip, even from the same push.
  claim has_no_bump_twice(@trip.scuffs, @home.walls)
  claim every trip in @earlier_trips { has_no_bump_twice(trip.scuffs, @home.walls) }
  // A trip came before each leaf, and this one runs from the request to where the table is now.
  claim @earlier_trips.size == @table.leaves
  claim identical(@trip.end(), @table)
  // The steps account for every move and scuff of each trip.
  claim @trip.follows_its_steps(@home)
  claim every trip in @earlier_trips { trip.follows_its_steps(@home) }
  // Each trip's par is what Grandma's way leaves from its start.
  claim @home.names_each_room_once()
  claim @trip.is_scored_fairly(@home)
  claim every trip in @earlier_trips { trip.is_scored_fairly(@home) }
  // Each trip begins where the one before it ended, with one more leaf.
  claim identical(some(@trip.request.start), start_after(@home, @earlier_trips))
  claim every i, trip in @earlier_trips {
    identical(some(trip.request.start), start_after(@home, @earlier_trips[..i]))
  }
  // While the table is carried, it can go back to wherever it has been, and carry on from there.
  claim @bookmarks.size == if @phase == :carrying { @trip.path.size } else { 0 }
  claim every i, bookmark in @bookmarks {
    bookmark.moves == i + 1 and @trip.arrived_at(bookmark, @home)
  }
  claim every bookmark in @bookmarks { @trip.is_helped or not bookmark.is_helped }
  claim every i, earlier in @bookmarks {
    every j, later in @bookmarks {
      if i < j {
        earlier.steps < later.steps
          and earlier.scuffs <= later.scuffs
          and (later.is_helped or not earlier.is_helped)
      }
    }
  }
  claim every table in @trip.path {
    @home.obstacles.allow(table)
      and table.leaves == @table.leaves
      and not (@phase == :carrying and @home.has_room_for_chairs(table, @trip.request.room))
  }

// Whether the step with this number makes the trip helped, and will for as long as it's left.
spec fn Evening.is_helped_by(self, step: Int) -> Bool {
  0 <= step < @trip.steps.size
    and @trip.is_helped
    and every bookmark in @bookmarks { bookmark.steps <= step or bookmark.is_helped }
}

spec fn start_after(home: House, trips: [Trip]) -> Table? {
  last = trips.last() else return Table { ..home.first_table, leaves: 0 }
  last.end().with_leaf()
}

// The recipes leave nothing out: they settle each trip's path, scuffs, par and help, and everyone's
// seat.
pub proof fn a_replay_changes_no_trip(played: Evening, replayed: Evening, number: Int) {
  require identical(replayed.home, played.home) and replayed.recipes() == played.recipes()
  require 0 <= number <= played.table.leaves
  claim identical(replayed.trips()[number], played.trips()[number])
  claim replayed.guests == played.guests

  if number > 0 { a_replay_changes_no_trip(played, replayed, number - 1) }
  (original, again) = (played.trips()[number], replayed.trips()[number])
  prove identical(again.request.start, original.request.start)
  a_recipe_settles_the_score(played.home, original, again)
}

pub proof fn nobody_stands_or_shares(evening: Evening) {
  claim evening.guests.size == seats(evening.table.leaves).size
  claim every guest in evening.guests { seats(evening.table.leaves).has(guest.seat) }
  claim every i, a in evening.guests {
    every j, b in evening.guests { i == j or a.seat != b.seat }
  }
}

pub proof fn nobody_has_two_seats(evening: Evening, earlier: Int, later: Int) {
  require 0 <= earlier < later < evening.guests.size
  claim evening.guests[earlier].relative != evening.guests[later].relative

  // Guests are listed in the order that they came, and nobody is in that order twice.
  family.nobody_comes_twice(evening.home.number, earlier, later)
}

// This is none if the table can't be got to any room of the house.
pub fn Evening.begin(take home: House) -> Evening? {
  require home.names_each_room_once()
  claim (result is not none)
    == has_somewhere_to_go(home, Table { ..home.first_table, leaves: 0 }, [])
  claim if result is some(evening) { identical(evening.trip.request.start, evening.table) }
  claim if result is some(evening) {
    evening.phase == :carrying and evening.table.leaves == 0 and evening.trip.is_fresh()
  }

  table = Table { ..home.first_table, leaves: 0 }
  request = try next_request(home, table, [])
  guests = List.filled_by(4, i => Guest { relative: family.hosts[i], seat: seat_numbered(i) })
  trip = Trip(home, request)
  Evening { home, table, guests, trip }
}

// Plays an evening again from its recipes, by the same rules, and checks each way in place of
// searching for it. This is none if they break a rule.
pub fn Evening.replay(take home: House, recipes: [Recipe], is_served: Bool) -> Evening? {
  claim if result is some(evening) {
    identical(evening.home, old home)
      and evening.recipes() == recipes
      and (evening.phase == :dining) == is_served
  }

  // An unfinished trip starts again, as after a redo.
  claim if result is some(evening) and evening.phase == :carrying { evening.trip.is_fresh() }

  var evening = try Evening.begin(home)
  for i, recipe in recipes {
    if i > 0 { evening.ring_doorbell(try evening.request_in(recipe)) }
    evening.push_along(recipe.steps, not recipe.is_steered_alone)
  }

  evening.restart_trip()
  if is_served {
    if evening.phase != :set_down { return none }
    evening.phase = :dining
  }

  if evening.recipes() == recipes { evening } else { none }
}

fn Evening.push_along(edit self, pushes: [Direction], is_grandmas: Bool) {
  claim identical(@home, old @home) and (@phase == :dining) == (old @phase == :dining)

  // Par can always be met. Grandma's pushes from a trip's start leave just that many scuffs, and a
  // player who makes them alone gets a star.
  spec is_her_way =
    old @phase == :carrying and old @trip.is_fresh() and pushes == old @trip.request.way
  claim if is_her_way and not pushes.is_empty() {
    @phase == :set_down
      and @trip.scuffs.size == old @trip.par
      and @stars() == old @stars() + if is_grandmas { 0 } else { 1 }
  }

  for at, direction in pushes {
    invariant identical(@home, old @home) and identical(@trip.request, old @trip.request)
    invariant (@phase == :dining) == (old @phase == :dining)
    invariant identical(@earlier_trips, old @earlier_trips) and @trip.par == old @trip.par
    invariant if is_her_way { @trip.is_helped == (is_grandmas and at > 0) }
    invariant if is_her_way and not pushes.is_empty() {
      if @phase == :carrying {
        at < pushes.size
          and route.is_way(@home, @table, @trip.request.room, pushes[at..])
          and scuffs_once_down(@home, @table, @trip.request.room, pushes[at..], @trip.scuffs).size
            == @trip.par
      } else {
        at > 0 and @phase == :set_down and @trip.scuffs.size == @trip.par
      }
    }

    @push(direction, is_grandmas: is_grandmas)
  }
}

// This is none unless the doorbell could ring now with the recipe's room and way.
fn Evening.request_in(self, recipe: Recipe) -> Request? {
  if @phase != :set_down or recipe.to == @trip.room() { return none }
  longer = try @table.with_leaf()
  room = try @home.rooms().first_where(room => room.kind == recipe.to)
  if not @home.obstacles.allow(longer) { return none }
  if not route.leads_to(@home, longer, room, recipe.way) { return none }
  Request { room, start: longer, way: recipe.way }
}

pub fn Evening.recipes(self) -> List<Recipe> { @trips().map(trip => trip.recipe()) }

pub fn Evening.trips(self) -> List<Trip> {
  claim result.size == @table.leaves + 1 and identical(result[@table.leaves], @trip)
  claim every i, trip in @earlier_trips { identical(result[i], trip) }

  @earlier_trips + [@trip]
}

pub fn Evening.scuffs(self) -> List<Scuff> {
  claim identical(result, @trips().flat_map(trip => trip.scuffs))

  @earlier_trips.flat_map(trip => trip.scuffs) + @trip.scuffs
}

// A trip only earns its star once the table is down.
pub fn Evening.stars(self) -> Size {
  spec finished = if @phase == :carrying { @earlier_trips } else { @earlier_trips + [@trip] }
  claim result == finished.count(trip => not trip.is_helped and trip.scuffs.size <= trip.par)

  has_new_star = @phase != :carrying and @trip.outcome().has_star
  @earlier_trips.count(trip => trip.outcome().has_star) + if has_new_star { 1 } else { 0 }
}

// The table is in the right room, but hasn't yet got space for its chairs.
pub fn Evening.is_nearly_there(self) -> Bool {
  @phase == :carrying and @trip.request.room.contains(@table.middle())
}

// This is none if the search can't see how to get there from where the table is now.
pub fn Evening.way_from_here(self) -> List<Direction>? {
  claim if result is some(way) { route.leads_to(@home, @table, @trip.request.room, way) }
  claim if identical(@table, @trip.request.start) { result == @trip.request.way }

  if route.leads_to(@home, @table, @trip.request.room, @trip.request.way) {
    return @trip.request.way
  }

  route.find(@home, @table, @trip.request.room)
}

// The player or Grandma pushes, and the table is set down if that has brought it to its room.
pub fn Evening.push(edit self, direction: Direction, is_grandmas: Bool = false) {
  claim @table.leaves == old @table.leaves and @guests == old @guests
  claim identical(@home, old @home) and identical(@trip.request, old @trip.request)
  claim if old @phase != :carrying { identical(self, old self) }

  // A trip is helped from Grandma's first step on, and its par stays as it is.
  claim @trip.is_helped == (old @trip.is_helped or (is_grandmas and old @phase == :carrying))
  claim @trip.par == old @trip.par
  claim if is_grandmas and old @phase == :carrying { @is_helped_by(old @trip.steps.size) }
  claim every step: Int {
    if old @is_helped_by(step) { @is_helped_by(step) }
  }

  // The table only ever makes one move, in which the uncle follows by his rule.
  claim identical(@table, old @table) or any taken: Direction {
    identical(some(@table), walking.move(@home.obstacles, old @table, taken))
  }

  // It moves whenever there's room to go on or slide, and goes down as soon as its chairs fit.
  spec moved = walking.move_or_slide(old @home.obstacles, old @table, direction)
  claim if old @phase == :carrying and moved is some(table) {
    identical(@table, table)
      and @phase
        == if @home.has_room_for_chairs(table, @trip.request.room) { :set_down } else { :carrying }
  } else {
    identical(@table, old @table) and @phase == old @phase
  }

  // The path gains the place that the table has moved to, and nothing else.
  claim identical(@earlier_trips, old @earlier_trips)
  claim if old @phase == :carrying and moved is not none {
    identical(@trip.path, old @trip.path + [@table])
  } else {
    identical(@trip.path, old @trip.path)
  }

  // Whoever steers by a way arrives: each push leaves the rest of it, until the table is down.
  claim every way: List<Direction> {
    if old @phase == :carrying
        and way.first() == direction
        and route.is_way(@home, old @table, @trip.request.room, way) {
      @phase == :set_down
        or (way.size > 1 and route.is_way(@home, @table, @trip.request.room, way[1..]))
    }
  }

  // Every place that the push meets is scuffed, no other is, and the scuffs that there were stay.
  spec attempt = walking.attempt(old @table, direction)
  claim if old @phase == :carrying {
    every place: Scuff {
      if @home.obstacles.are_met_at(attempt, place) { is_shown(@trip.scuffs, place, @home.walls) }
    }
  }

  claim every i, scuff in @trip.scuffs {
    i < old @trip.scuffs.size or @home.obstacles.are_met_at(attempt, scuff)
  }

  claim every i, scuff in old @trip.scuffs { identical(@trip.scuffs[i], scuff) }
  claim if old @phase == :carrying {
    places = walking.scuffs_from_push(@home.obstacles, old @table, direction)
    identical(@trip.scuffs, marked(old @trip.scuffs, places, @home.walls))
  }

  if @phase != :carrying { return }
  scuffs_before = @trip.scuffs.size
  mark(edit @trip.scuffs, walking.scuffs_from_push(@home.obstacles, @table, direction), @home.walls)
  next = walking.move_or_slide(@home.obstacles, @table, direction)
  if is_grandmas { @trip.is_helped = true }
  if is_grandmas or next is not none or @trip.scuffs.size > scuffs_before {
    @trip.steps.push(direction)
  }

  @table = next else return
  @trip.path.push(@table)
  if @home.can_set_down(@table, @trip.request.room) {
    @phase = :set_down
    @bookmarks.clear()
  } else {
    @bookmarks.push(@trip.bookmark())
  }
}

pub fn Evening.can_back_up(self) -> Bool { @phase == :carrying and @trip.has_begun() }

// Takes back the last meter of this trip, or all of it if there's no more than that.
pub fn Evening.back_up(edit self) {
  claim if old @phase != :carrying { identical(self, old self) }
  claim identical(@home, old @home) and identical(@trip.request, old @trip.request)
  claim identical(@earlier_trips, old @earlier_trips) and @guests == old @guests
  claim @phase == old @phase and @trip.par == old @trip.par

  // The trip loses 20 moves and all that came after the move before them, or else it starts again.
  claim @trip.is_beginning_of(old @trip)
  claim if @phase == :carrying and old @trip.path.size <= 20 { @trip.is_fresh() }
  claim if @phase == :carrying and old @trip.path.size > 20 {
    @trip.path.size == old @trip.path.size - 20 and @trip.arrived_at(@trip.bookmark(), @home)
  }

  // The table only goes where it has stood on this trip, and no scuff is added.
  claim identical(@table, old @trip.request.start)
    or any stood in old @trip.path { identical(@table, stood) }
  claim @trip.scuffs.size <= old @trip.scuffs.size
  claim every i, scuff in @trip.scuffs { identical(scuff, old @trip.scuffs[i]) }

  // It never makes a trip helped, and never hides a step of Grandma's that's left.
  claim if @trip.is_helped { old @trip.is_helped }
  claim every step in 0..@trip.steps.size {
    if old @is_helped_by(step) { @is_helped_by(step) }
  }

  if not @can_back_up() { return }
  @bookmarks.truncate(max(@bookmarks.size - moves_in_a_meter, 0))
  @trip.go_back_to(@bookmarks.last() else Bookmark {})
  @table = @trip.end()
}

// Repeating the steps that were taken back gives the same path and scuffs again.
pub proof fn backing_up_can_be_undone(evening: Evening) {
  claim identical(backed_up_and_repeated(evening).trip.path, evening.trip.path)
  claim identical(backed_up_and_repeated(evening).trip.scuffs, evening.trip.scuffs)
}

// The page never calls this. It's here for the proof above.
fn backed_up_and_repeated(evening: Evening) -> Evening {
  claim identical(result.trip.path, evening.trip.path)
  claim identical(result.trip.scuffs, evening.trip.scuffs)

  (start, steps) = (evening.trip.request.start, evening.trip.steps)
  var again = evening
  again.back_up()
  if evening.phase != :carrying { return again }
  for at in again.trip.steps.size..steps.size {
    invariant again.phase == :carrying
    invariant identical(again.trip.path, path_of(evening.home, start, steps[..at]))
    invariant identical(again.trip.scuffs, scuffs_of(evening.home, start, steps[..at]))

    // Each step leads to a place on the old path, and the table didn't go down at any of those.
    proof trip.a_path_only_grows(evening.home, start, steps, at + 1)
    prove identical(again.table, path_of(evening.home, start, steps[..at]).last() else start)
    spec moved = walking.move_or_slide(evening.home.obstacles, again.table, steps[at])
    spec before = again.trip.path
    spec after = path_of(evening.home, start, steps[..at + 1])
    prove if moved is some(table) {
      identical(after, before + [table])
    } else {
      identical(after, before)
    }

    prove if moved is some(table) { identical(table, evening.trip.path[before.size]) }
    again.push(steps[at])
  }

  again
}

// Puts the table back where the way that was found begins, so nobody can be stuck for good.
pub fn Evening.restart_trip(edit self) {
  claim if @phase == :carrying { identical(@table, old @trip.request.start) }
  claim if @phase == :carrying {
    route.leads_to(@home, @table, @trip.request.room, @trip.request.way)
  }

  // It wipes this trip's path and scuffs, and nothing else. Once the table is down, it's too late.
  claim if old @phase == :carrying { @trip.is_fresh() } else { identical(self, old self) }
  claim identical(@earlier_trips, old @earlier_trips)
    and identical(@trip.request, old @trip.request)
  claim @phase == old @phase and @guests == old @guests and @trip.par == old @trip.par

  if @phase != :carrying { return }
  @trip.go_back_to(Bookmark {})
  @table = @trip.end()
  @bookmarks.clear()
}

// Once the table is down, either the doorbell rings or the meal begins. It only rings if there's
// another leaf, and another room that the longer table can be got to.
pub fn Evening.wait_for_doorbell(edit self) {
  claim if old @phase == :set_down and @phase == :carrying {
    @table.leaves == old @table.leaves + 1
      and identical(some(@table), old @table.with_leaf())
      and identical(@trip.request.start, @table)
      and @trip.room() != old @trip.room()
      and @guests.size == old @guests.size + 2
      and @newcomers is some(party)
      and @guests[old @guests.size].relative == party.first
      and @guests[old @guests.size + 1].relative == party.second
  } else {
    identical(@table, old @table) and @guests == old @guests
  }

  // The meal begins just when there's no leaf left, or no way is found to any other room.
  claim if old @phase == :set_down {
    @phase == if old @could_go_on() { :carrying } else { :dining }
  } else {
    identical(self, old self)
  }

  // The trips so far are kept whole for the picture, and a doorbell begins a new one.
  claim if old @phase == :set_down and @phase == :carrying {
    identical(@earlier_trips, old @trips()) and @trip.is_fresh()
  } else {
    identical(@earlier_trips, old @earlier_trips) and identical(@trip, old @trip)
  }

  // Nobody loses their seat to a newcomer.
  claim every i, guest in old @guests { @guests[i] == guest }

  if @phase != :set_down { return }
  tried = @rooms_tried()
  if @table.with_leaf() is some(longer) and next_request(@home, longer, tried) is some(request) {
    @ring_doorbell(request)
  } else {
    @phase = :dining
  }
}

// Seats two more at the request's table, which is one leaf longer, and begins its trip.
fn Evening.ring_doorbell(edit self, take request: Request) {
  proved require @phase == :set_down and identical(some(request.start), @table.with_leaf())
  proved require @home.has_room(request.room) and request.room.kind != @trip.room()
  proved require @home.obstacles.allow(request.start)
  proved require route.leads_to(@home, request.start, request.room, request.way)

  party = family.arrivals(@home.number)[@table.leaves]
  @guests.push(Guest { relative: party.first, seat: :left(request.start.leaves) })
  @guests.push(Guest { relative: party.second, seat: :right(request.start.leaves) })
  @newcomers = party
  @table = request.start
  @earlier_trips.push(replace(edit @trip, Trip(@home, request)))
  @phase = :carrying
}

fn Evening.rooms_tried(self) -> List<Kind> {
  claim result.last() == @trip.room()

  @earlier_trips.map(trip => trip.room()) + [@trip.room()]
}

spec fn Evening.could_go_on(self) -> Bool {
  @table.with_leaf() is some(longer) and has_somewhere_to_go(@home, longer, @rooms_tried())
}
