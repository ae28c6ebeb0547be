// Which of the places that a trip meets get a scuff of their own.
import ./geometry { Segment }
import ./obstacles { Scuff }

// One scuff covers this much wall each way, so a scrape leaves a row of them.
const scuff_reach = 40.0

// Whatever left a scuff reached further out from it than this, so that far out there's open floor.
const standoff = 30.0

// Scuffs each of these places, unless a scuff covers it by then.
pub fn mark(edit scuffs: List<Scuff>, places: [Scuff], walls: [Segment]) {
  claim identical(scuffs, marked(old scuffs, places, walls))
  claim if has_no_bump_twice(old scuffs, walls) { has_no_bump_twice(scuffs, walls) }
  claim every place in places { is_shown(scuffs, place, walls) }
  claim every i, scuff in scuffs {
    i < old scuffs.size or any place in places { identical(place, scuff) }
  }

  for place in places {
    if not scuffs.any(earlier => covers(earlier, place, walls)) { scuffs.push(place) }
  }
}

pub spec fn marked(scuffs: [Scuff], places: [Scuff], walls: [Segment]) -> [Scuff] {
  place = places.last() else return scuffs
  so_far = marked(scuffs, places[..places.size - 1], walls)
  if so_far.any(earlier => covers(earlier, place, walls)) { so_far } else { so_far + [place] }
}

// Whether a place has a scuff of its own, or one that covers it.
pub spec fn is_shown(scuffs: [Scuff], place: Scuff, walls: [Segment]) -> Bool {
  any scuff in scuffs { identical(scuff, place) or covers(scuff, place, walls) }
}

pub spec fn has_no_bump_twice(scuffs: [Scuff], walls: [Segment]) -> Bool {
  every i, earlier in scuffs {
    every j, later in scuffs { i >= j or not covers(earlier, later, walls) }
  }
}

// A scuff doesn't cover one that's on the other side of a wall.
fn covers(earlier: Scuff, later: Scuff, walls: [Segment]) -> Bool {
  earlier.at.distance_to(later.at) < scuff_reach
    and earlier.outward.dot(later.outward) > -0.5
    and not is_wall_between(earlier, later, walls)
}

// This looks from in front of each scuff, so that it sees round a corner or a door frame.
fn is_wall_between(a: Scuff, b: Scuff, walls: [Segment]) -> Bool {
  line = Segment(a.at + a.outward * standoff, b.at + b.outward * standoff)
  walls.any(wall => wall.crosses(line))
}
