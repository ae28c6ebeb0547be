// What's proved of a whole evening, and not of any one change to it. The page calls nothing here.
part of evening

pub proof fn nobody_stands_or_shares(evening: Evening) {
  claim evening.guests.size == seats(evening.table.leaves).size
  claim every guest in evening.guests { seats(evening.table.leaves).has(guest.seat) }
  claim every i, a in evening.guests {
    every j, b in evening.guests { i == j or a.seat != b.seat }
  }
}

pub proof fn nobody_has_two_seats(evening: Evening, earlier: Int, later: Int) {
  require 0 <= earlier < later < evening.guests.size
  claim evening.guests[earlier].relative != evening.guests[later].relative

  // Guests are listed in the order that they came, and nobody is in that order twice.
  family.nobody_comes_twice(evening.home.number, earlier, later)
}

// Grandma's way from a trip's start leaves just par, and a player who follows it alone gets a star.
pub proof fn par_can_always_be_met(evening: Evening, is_grandmas: Bool) {
  require evening.is_at_start_of_way()

  spec after = after_her_way(evening, is_grandmas)
  claim after.phase == :set_down and after.trip.scuffs.size == evening.trip.par
  claim after.stars() == evening.stars() + if is_grandmas { 0 } else { 1 }
}

spec fn Evening.is_at_start_of_way(self) -> Bool {
  @phase == :carrying and @trip.is_fresh() and not @trip.request.way.is_empty()
}

// The proof above goes by this loop.
fn after_her_way(evening: Evening, is_grandmas: Bool) -> Evening {
  proved require evening.is_at_start_of_way()
  claim result.phase == :set_down and result.trip.scuffs.size == evening.trip.par
  claim result.stars() == evening.stars() + if is_grandmas { 0 } else { 1 }

  Request { room, way, .. } = evening.trip.request
  var now = evening
  for at, direction in way {
    invariant now.is_on_same_trip(evening) and now.trip.is_helped == (is_grandmas and at > 0)
    invariant if now.phase == :carrying {
      at < way.size
        and route.is_way(now.home, now.table, room, way[at..])
        and scuffs_once_down(now.home, now.table, room, way[at..], now.trip.scuffs).size
          == now.trip.par
    } else {
      at > 0 and now.phase == :set_down and now.trip.scuffs.size == now.trip.par
    }

    now.push(direction, is_grandmas: is_grandmas)
  }

  now
}

// Repeating the steps that were taken back gives the same path and scuffs again.
pub proof fn backing_up_can_be_undone(evening: Evening) {
  claim identical(backed_up_and_repeated(evening).trip.path, evening.trip.path)
  claim identical(backed_up_and_repeated(evening).trip.scuffs, evening.trip.scuffs)
}

// The proof above goes by this loop.
fn backed_up_and_repeated(evening: Evening) -> Evening {
  claim identical(result.trip.path, evening.trip.path)
  claim identical(result.trip.scuffs, evening.trip.scuffs)

  (start, steps) = (evening.trip.request.start, evening.trip.steps)
  var again = evening
  again.back_up()
  if evening.phase != :carrying { return again }
  for at in again.trip.steps.size..steps.size {
    invariant again.phase == :carrying
    invariant identical(again.trip.path, path_of(evening.home, start, steps[..at]))
    invariant identical(again.trip.scuffs, scuffs_of(evening.home, start, steps[..at]))

    // Each step leads to a place on the old path, and the table didn't go down at any of those.
    proof trip.a_path_only_grows(evening.home, start, steps, at + 1)
    spec moved = walking.move_or_slide(evening.home.obstacles, again.table, steps[at])
    spec before = again.trip.path
    spec after = path_of(evening.home, start, steps[..at + 1])
    prove if moved is some(table) {
      identical(after, before + [table])
    } else {
      identical(after, before)
    }

    prove if moved is some(table) { identical(table, evening.trip.path[before.size]) }
    again.push(steps[at])
  }

  again
}
