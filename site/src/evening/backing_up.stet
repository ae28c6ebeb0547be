// Taking back the last meter of a trip, or all of it.
part of evening

const moves_in_a_meter = 20

pub fn Evening.can_back_up(self) -> Bool { @phase == :carrying and @trip.has_begun() }

// Takes back the last meter of this trip, or all of it if there's no more than that.
pub fn Evening.back_up(edit self) {
  claim @is_on_same_trip(old self) and @phase == old @phase
  claim if old @phase != :carrying { identical(self, old self) }

  // The trip loses 20 moves and all that came after the move before them, or else it starts again.
  // So no scuff is ever added.
  claim is_beginning_of(@trip, old @trip)
  claim if @phase == :carrying and old @trip.path.size <= 20 { @trip.is_fresh() }
  claim if @phase == :carrying and old @trip.path.size > 20 {
    @trip.path.size == old @trip.path.size - 20 and arrived_at(@trip, bookmark_of(@trip), @home)
  }

  // The table only goes where it has stood on this trip.
  claim identical(@table, old @trip.request.start)
    or any stood in old @trip.path { identical(@table, stood) }

  // It never makes a trip helped, and never hides a step of Grandma's that's left.
  claim if @trip.is_helped { old @trip.is_helped }
  claim every step in 0..@trip.steps.size {
    if old @is_helped_by(step) { @is_helped_by(step) }
  }

  if not @can_back_up() { return }
  @bookmarks.truncate(max(@bookmarks.size - moves_in_a_meter, 0))
  rewind(edit @trip, @bookmarks.last() else Bookmark {})
  @table = @trip.end()
}

// Puts the table back where the way that was found begins, so nobody can be stuck for good.
pub fn Evening.restart_trip(edit self) {
  claim @is_on_same_trip(old self) and @phase == old @phase

  // It wipes this trip's path and scuffs. Once the table is down, it's too late.
  claim if old @phase == :carrying {
    @trip.is_fresh() and identical(@table, @trip.request.start)
  } else {
    identical(self, old self)
  }

  if @phase != :carrying { return }
  rewind(edit @trip, Bookmark {})
  @table = @trip.end()
  @bookmarks.clear()
}

// Whether the step with this number makes the trip helped, and will for as long as it's left.
spec fn Evening.is_helped_by(self, step: Int) -> Bool {
  0 <= step < @trip.steps.size
    and @trip.is_helped
    and every bookmark in @bookmarks { bookmark.steps <= step or bookmark.is_helped }
}

// How far a trip had got at some moment. A trip only grows, so that's enough to go back there.
data Bookmark { steps: Size = 0, moves: Size = 0, scuffs: Size = 0, is_helped: Bool = false }

fn bookmark_of(trip: Trip) -> Bookmark {
  Bookmark {
    steps: trip.steps.size,
    moves: trip.path.size,
    scuffs: trip.scuffs.size,
    is_helped: trip.is_helped,
  }
}

fn rewind(edit trip: Trip, bookmark: Bookmark) {
  trip.steps.truncate(bookmark.steps)
  trip.path.truncate(bookmark.moves)
  trip.scuffs.truncate(bookmark.scuffs)
  trip.is_helped = bookmark.is_helped
}

// Whether the bookmark is from just after one of a trip's moves.
spec fn arrived_at(trip: Trip, bookmark: Bookmark, home: House) -> Bool {
  0 < bookmark.steps <= trip.steps.size
    and bookmark.moves <= trip.path.size
    and bookmark.scuffs <= trip.scuffs.size
    and identical(
      trip.path[..bookmark.moves],
      path_of(home, trip.request.start, trip.steps[..bookmark.steps]),
    )
    and identical(
      trip.scuffs[..bookmark.scuffs],
      scuffs_of(home, trip.request.start, trip.steps[..bookmark.steps]),
    )
    and path_of(home, trip.request.start, trip.steps[..bookmark.steps - 1]).size < bookmark.moves
}

// Whether a trip is the first part of another.
spec fn is_beginning_of(trip: Trip, whole: Trip) -> Bool {
  trip.steps.size <= whole.steps.size
    and trip.path.size <= whole.path.size
    and trip.scuffs.size <= whole.scuffs.size
    and identical(trip.request.start, whole.request.start)
    and identical(trip.steps, whole.steps[..trip.steps.size])
    and identical(trip.path, whole.path[..trip.path.size])
    and identical(trip.scuffs, whole.scuffs[..trip.scuffs.size])
}

// Whether the bookmarks are from just after the trip's first moves, in order.
spec fn follow_each_move(bookmarks: [Bookmark], trip: Trip, home: House) -> Bool {
  (every i, bookmark in bookmarks {
    bookmark.moves == i + 1
      and arrived_at(trip, bookmark, home)
      and (trip.is_helped or not bookmark.is_helped)
  })
    and every i, earlier in bookmarks {
      every j, later in bookmarks {
        if i < j {
          earlier.steps < later.steps
            and earlier.scuffs <= later.scuffs
            and (later.is_helped or not earlier.is_helped)
        }
      }
    }
}
