// The record of carrying the table to one room.
import ./dining_table { Table }
import ./house { Kind }
import ./obstacles { Scuff }
import ./walking

// One scuff covers this much wall each way, so a scrape leaves a row of them.
const scuff_reach = 40.0

// `path` has the table as it was after each step.
pub data Trip { to: Kind, start: Table, path: List<Table> = [], scuffs: List<Scuff> = [] }

pub fn Trip.meters(self) -> F64 { F64(@path.size) * walking.step_length / 100.0 }

// Scuffs each of these places, unless a scuff covers it by then.
pub fn Trip.mark(edit self, places: [Scuff]) {
  claim every place in places { @shows(place) }
  claim every i, scuff in @scuffs {
    i < old @scuffs.size or any place in places { identical(place, scuff) }
  }

  for place in places {
    if not @scuffs.any(earlier => covers(earlier, place)) { @scuffs.push(place) }
  }
}

// Whether a place has a scuff of its own, or one that covers it.
pub spec fn Trip.shows(self, place: Scuff) -> Bool {
  any scuff in @scuffs { identical(scuff, place) or covers(scuff, place) }
}

pub spec fn Trip.counts_no_bump_twice(self) -> Bool {
  every i, earlier in @scuffs {
    every j, later in @scuffs { i >= j or not covers(earlier, later) }
  }
}

// A scuff doesn't cover one that's on the other side of its wall.
fn covers(earlier: Scuff, later: Scuff) -> Bool {
  earlier.at.distance_to(later.at) < scuff_reach and earlier.outward.dot(later.outward) > -0.5
}
