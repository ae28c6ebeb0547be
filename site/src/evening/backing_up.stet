// Taking back the last meter of a trip, or all of it.
part of evening

const moves_in_a_meter = 20

pub fn Evening.can_back_up(self) -> Bool { @phase == :carrying and @trip.has_begun() }

// Takes back the last meter of this trip, or all of it if there's no more than that.
pub fn Evening.back_up(edit self) {
  claim if old @phase != :carrying { identical(self, old self) }
  claim identical(@home, old @home) and identical(@trip.request, old @trip.request)
  claim identical(@earlier_trips, old @earlier_trips) and @guests == old @guests
  claim @phase == old @phase and @trip.par == old @trip.par

  // The trip loses 20 moves and all that came after the move before them, or else it starts again.
  claim @trip.is_beginning_of(old @trip)
  claim if @phase == :carrying and old @trip.path.size <= 20 { @trip.is_fresh() }
  claim if @phase == :carrying and old @trip.path.size > 20 {
    @trip.path.size == old @trip.path.size - 20 and @trip.arrived_at(@trip.bookmark(), @home)
  }

  // The table only goes where it has stood on this trip, and no scuff is added.
  claim identical(@table, old @trip.request.start)
    or any stood in old @trip.path { identical(@table, stood) }
  claim @trip.scuffs.size <= old @trip.scuffs.size
  claim every i, scuff in @trip.scuffs { identical(scuff, old @trip.scuffs[i]) }

  // It never makes a trip helped, and never hides a step of Grandma's that's left.
  claim if @trip.is_helped { old @trip.is_helped }
  claim every step in 0..@trip.steps.size {
    if old @is_helped_by(step) { @is_helped_by(step) }
  }

  if not @can_back_up() { return }
  @bookmarks.truncate(max(@bookmarks.size - moves_in_a_meter, 0))
  @trip.go_back_to(@bookmarks.last() else Bookmark {})
  @table = @trip.end()
}

// Puts the table back where the way that was found begins, so nobody can be stuck for good.
pub fn Evening.restart_trip(edit self) {
  claim if @phase == :carrying { identical(@table, old @trip.request.start) }
  claim if @phase == :carrying {
    route.leads_to(@home, @table, @trip.request.room, @trip.request.way)
  }

  // It wipes this trip's path and scuffs, and nothing else. Once the table is down, it's too late.
  claim if old @phase == :carrying { @trip.is_fresh() } else { identical(self, old self) }
  claim identical(@earlier_trips, old @earlier_trips)
    and identical(@trip.request, old @trip.request)
  claim @phase == old @phase and @guests == old @guests and @trip.par == old @trip.par

  if @phase != :carrying { return }
  @trip.go_back_to(Bookmark {})
  @table = @trip.end()
  @bookmarks.clear()
}

// Whether the step with this number makes the trip helped, and will for as long as it's left.
spec fn Evening.is_helped_by(self, step: Int) -> Bool {
  0 <= step < @trip.steps.size
    and @trip.is_helped
    and every bookmark in @bookmarks { bookmark.steps <= step or bookmark.is_helped }
}
