// What Grandma says when she's asked the way, and what she remembers of it. grandma.stet has her
// state.
import ./dining_table { Table }
import ./requests { Request }
import ./walking { Direction }

// `tables` has the table before each of the pushes, and after the last.
pub data Way { pushes: List<Direction>, tables: List<Table> } where tables.size <= pushes.size + 1

// How she has answered, if she has been asked.
pub type Advice = unasked | thinking | stumped | shown(Way)

// The ways that she has shown on one trip, the latest last. A new search could miss them, even from
// a spot on one.
pub type Memory { ways: List<Way> = [] }

pub fn Memory.new() -> Memory { Memory {} }

pub fn Memory.knows(self, spot: Table) -> Bool { @ways.any(way => way.tables.has(spot)) }

pub fn Memory.add(edit self, take way: Way) {
  claim identical(@ways, old @ways + [old way])

  // No way pushes another out.
  claim every spot: Table {
    @knows(spot) == (old @knows(spot) or (old way).tables.has(spot))
  }

  @ways.push(way)
}

pub fn Memory.way_from(self, spot: Table, request: Request) -> List<Direction>? {
  // She's never at a loss on a way that she has shown.
  claim (result is not none) == @knows(spot)

  // It's the rest of the latest way through that spot, except that the start has the way for par.
  claim if result is some(pushes) and spot == request.start { pushes == request.way }
  claim every i, way in @ways {
    is_latest = every j, later in @ways { j <= i or not later.tables.has(spot) }
    if is_latest and spot != request.start and way.tables.find(spot) is some(made) {
      result == way.pushes[made..]
    }
  }

  way = try @ways.last_where(way => way.tables.has(spot))
  if spot == request.start { return request.way }
  way.pushes[try way.tables.find(spot)..]
}
