// The course of one evening, from the first request to the meal. Only this file and its parts can
// change an Evening, so its claims hold whatever the page does.
import ./dining_table { Seat, Table, seat_numbered, seats }
import ./family { Party, Relative }
import ./house { House, Kind }
import ./obstacles { Scuff }
import ./par { scuffs_once_down }
import ./requests { Request, has_somewhere_to_go, next_request }
import ./route
import ./scuffs { is_shown, mark, marked }
import ./trip { Recipe, Trip, a_recipe_settles_the_score, path_of, scuffs_of }
import ./walking { Direction }

part evening/backing_up, evening/promises, evening/pushing, evening/replay

pub type Phase = carrying | set_down | dining
pub data Guest { key relative: Relative, seat: Seat }

pub type Evening {
  pub readonly home: House,
  pub readonly table: Table,
  pub readonly phase: Phase = :carrying,
  pub readonly guests: List<Guest>,
  pub readonly newcomers: Party? = none,
  pub readonly trip: Trip,
  pub readonly earlier_trips: List<Trip> = [],
  // There's one from just after each move of this trip, until the table is down.
  bookmarks: List<Bookmark> = [],
}
  // There's a way to the room that's requested, for a table of just this length.
  claim route.leads_to(@home, @trip.request.start, @trip.request.room, @trip.request.way)
  // Neither the table nor a carrier has been in a wall on this trip, and no leaf has come or gone.
  claim @home.obstacles.allow(@table)
  claim @home.obstacles.allow(@trip.request.start) and @trip.request.start.leaves == @table.leaves
  claim every table in @trip.path {
    @home.obstacles.allow(table) and table.leaves == @table.leaves
  }
  // The table goes down at the first place where it fits, so nobody is asked to eat with their
  // chair in a wall, in the furniture or in the hall.
  claim if @phase == :carrying {
    every table in @trip.path { not @home.has_room_for_chairs(table, @trip.request.room) }
  } else {
    @home.has_room_for_chairs(@table, @trip.request.room)
  }
  // The table's seats are given out in order, one each, to the hosts and then everyone who has
  // come.
  claim @guests.size == 4 + 2 * @table.leaves
  claim every i, guest in @guests {
    guest.seat == seat_numbered(i) and guest.relative == family.guest_numbered(@home.number, i)
  }
  // Each trip keeps the rules, and begins where the one before it ended, with one more leaf.
  claim is_next_trip(@home, @trip, @earlier_trips)
  claim every i, trip in @earlier_trips { is_next_trip(@home, trip, @earlier_trips[..i]) }
  // A trip came before each leaf, and this one runs to where the table is now.
  claim @earlier_trips.size == @table.leaves and identical(@trip.end(), @table)
  // A kept trip only has its room's name, so that has to settle which room it is.
  claim @home.names_each_room_once()
  // While the table is carried, it can go back to wherever it has been, and carry on from there.
  claim @bookmarks.size == if @phase == :carrying { @trip.path.size } else { 0 }
  claim follow_each_move(@bookmarks, @trip, @home)

spec fn is_next_trip(home: House, trip: Trip, earlier: [Trip]) -> Bool {
  trip.keeps_the_rules(home) and identical(some(trip.request.start), start_after(home, earlier))
}

spec fn start_after(home: House, trips: [Trip]) -> Table? {
  last = trips.last() else return Table { ..home.first_table, leaves: 0 }
  last.end().with_leaf()
}

// Nothing differs but the progress of the present trip.
spec fn Evening.is_on_same_trip(self, before: Evening) -> Bool {
  identical(@home, before.home)
    and identical(@earlier_trips, before.earlier_trips)
    and identical(@trip.request, before.trip.request)
    and @trip.par == before.trip.par
    and @table.leaves == before.table.leaves
    and @guests == before.guests
}

// This is none if the table can't be got to any room of the house.
pub fn Evening.begin(take home: House) -> Evening? {
  require home.names_each_room_once()
  claim (result is not none)
    == has_somewhere_to_go(home, Table { ..home.first_table, leaves: 0 }, [])
  claim if result is some(evening) { identical(evening.trip.request.start, evening.table) }
  claim if result is some(evening) {
    evening.phase == :carrying and evening.table.leaves == 0 and evening.trip.is_fresh()
  }

  table = Table { ..home.first_table, leaves: 0 }
  request = try next_request(home, table, [])
  guests = List.filled_by(4, i => Guest { relative: family.hosts[i], seat: seat_numbered(i) })
  trip = Trip(home, request)
  Evening { home, table, guests, trip }
}

pub fn Evening.trips(self) -> List<Trip> {
  claim result.size == @table.leaves + 1 and identical(result[@table.leaves], @trip)
  claim every i, trip in @earlier_trips { identical(result[i], trip) }

  @earlier_trips + [@trip]
}

pub fn Evening.scuffs(self) -> List<Scuff> {
  claim identical(result, @trips().flat_map(trip => trip.scuffs))

  @earlier_trips.flat_map(trip => trip.scuffs) + @trip.scuffs
}

// A trip only earns its star once the table is down.
pub fn Evening.stars(self) -> Size {
  spec finished = if @phase == :carrying { @earlier_trips } else { @earlier_trips + [@trip] }
  claim result == finished.count(trip => not trip.is_helped and trip.scuffs.size <= trip.par)

  has_new_star = @phase != :carrying and @trip.outcome().has_star
  @earlier_trips.count(trip => trip.outcome().has_star) + if has_new_star { 1 } else { 0 }
}

// The table is in the right room, but hasn't yet got space for its chairs.
pub fn Evening.is_nearly_there(self) -> Bool {
  @phase == :carrying and @trip.request.room.contains(@table.middle())
}

// This is none if the search can't see how to get there from where the table is now.
pub fn Evening.way_from_here(self) -> List<Direction>? {
  claim if result is some(way) { route.leads_to(@home, @table, @trip.request.room, way) }
  claim if identical(@table, @trip.request.start) { result == @trip.request.way }

  if route.leads_to(@home, @table, @trip.request.room, @trip.request.way) {
    return @trip.request.way
  }

  route.find(@home, @table, @trip.request.room)
}

// Once the table is down, either the doorbell rings or the meal begins. It only rings if there's
// another leaf, and another room that the longer table can be got to.
pub fn Evening.wait_for_doorbell(edit self) {
  claim if old @phase == :set_down and @phase == :carrying {
    @table.leaves == old @table.leaves + 1
      and identical(some(@table), old @table.with_leaf())
      and identical(@trip.request.start, @table)
      and @trip.room() != old @trip.room()
      and @guests.size == old @guests.size + 2
      and @newcomers is some(party)
      and @guests[old @guests.size].relative == party.first
      and @guests[old @guests.size + 1].relative == party.second
  } else {
    identical(@table, old @table) and @guests == old @guests
  }

  // The meal begins just when there's no leaf left, or no way is found to any other room.
  claim if old @phase == :set_down {
    @phase == if old @could_go_on() { :carrying } else { :dining }
  } else {
    identical(self, old self)
  }

  // The trips so far are kept whole for the picture, and a doorbell begins a new one.
  claim if old @phase == :set_down and @phase == :carrying {
    identical(@earlier_trips, old @trips()) and @trip.is_fresh()
  } else {
    identical(@earlier_trips, old @earlier_trips) and identical(@trip, old @trip)
  }

  // Nobody loses their seat to a newcomer.
  claim every i, guest in old @guests { @guests[i] == guest }

  if @phase != :set_down { return }
  tried = @rooms_tried()
  if @table.with_leaf() is some(longer) and next_request(@home, longer, tried) is some(request) {
    @ring_doorbell(request)
  } else {
    @phase = :dining
  }
}

// Seats two more at the request's table, which is one leaf longer, and begins its trip.
fn Evening.ring_doorbell(edit self, take request: Request) {
  proved require @phase == :set_down and identical(some(request.start), @table.with_leaf())
  proved require @home.has_room(request.room) and request.room.kind != @trip.room()
  proved require @home.obstacles.allow(request.start)
  proved require route.leads_to(@home, request.start, request.room, request.way)

  party = family.arrivals(@home.number)[@table.leaves]
  @guests.push(Guest { relative: party.first, seat: :left(request.start.leaves) })
  @guests.push(Guest { relative: party.second, seat: :right(request.start.leaves) })
  @newcomers = party
  @table = request.start
  @earlier_trips.push(replace(edit @trip, Trip(@home, request)))
  @phase = :carrying
}

fn Evening.rooms_tried(self) -> List<Kind> {
  claim result.last() == @trip.room()

  @earlier_trips.map(trip => trip.room()) + [@trip.room()]
}

spec fn Evening.could_go_on(self) -> Bool {
  @table.with_leaf() is some(longer) and has_somewhere_to_go(@home, longer, @rooms_tried())
}
