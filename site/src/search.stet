// Looks for a way to carry the table to a room. It only proposes, and route.stet checks its answer.
import ./dining_table { Table }
import ./distances { Distances, notch }
import ./geometry { Segment }
import ./house { House, Space }
import ./obstacles { Obstacles }
import ./walking { Direction }

// It tries short strides in the eight directions that the arrow keys give.
const directions: List<Direction> = [0, 4, 8, 12, 16, 20, 24, 28]
const stride_pushes = 5

// In one stride, the table can't touch anything that's further than this from its center line.
const stride_reach = 150.0

// It gives up after looking onward from this many places, so that nobody is kept waiting.
const patience = 9000

// The closer look has this many places for all of its rooms together.
const closer_patience = 10_000

// It takes a place to be this many centimeters further for each near twin that came before it.
const crowding_cost = 1000.0

// A person can't park to the centimeter, so a room only counts if it has this much to spare.
const parking_slack = 8.0

// It will walk this many centimeters further to avoid a scuff, or a change of direction.
const scuff_cost = 90.0
const turn_cost = 10.0

// Overrating the distance that's left finds a fair way much sooner than the best one.
const haste = 3.0

// A place that the table has reached, by `push_count` pushes from the place numbered `parent`.
data Place {
  table: Table,
  grain: Int,
  parent: Int? = none,
  direction: Direction = 0,
  push_count: Int = 0,
  cost: F64 = 0.0,
}

pub fn propose(home: House, start: Table, room: Space) -> List<Direction>? {
  to_room = Distances.to(room.center, home.obstacles)
  var places: List<Place> = [Place { table: start, grain: grain_at(home, start) }]
  var frontier = Heap<(F64, Int)>(), visited = Set<Int>()
  frontier.push((0.0, 0), is_more_promising)
  while visited.size < patience {
    (_, number) = try frontier.pop(is_more_promising)
    place = places[number]
    if not visited.add(place.rough_position()) { continue }
    if home.can_set_down(place.table, room, spare: parking_slack) { return way_to(number, places) }

    nearby = home.obstacles.near(place.table, stride_reach)
    for direction in directions {
      next = stride(home, nearby, place, number, direction)
      if visited.has(next.rough_position()) { continue }
      remaining = to_room.from(next.table.middle()) else continue
      frontier.push((next.cost + haste * remaining, places.size), is_more_promising)
      places.push(next)
    }
  }

  none
}

// Looks more closely, for a way to the earliest of `rooms` that it can, and gives that room's
// index. `propose` tries one of each crowd of near twins, but only another may line up with a tight
// door. This puts the others off instead, so they're tried once it has run out of new places.
pub fn propose_closely(home: House, start: Table, rooms: [Space]) -> (Int, List<Direction>)? {
  var to_wanted = rooms.map(room => Distances.to(room.center, home.obstacles))
  var places: List<Place> = [Place { table: start, grain: grain_at(home, start) }]
  var frontier = Heap<(F64, Int)>(), seen = Set<Int>(), crowds = Map<Int, Size>()
  var best: (Int, List<Direction>)? = none
  frontier.push((0.0, 0), is_more_promising)
  for _ in 0..closer_patience {
    (_, number) = frontier.pop(is_more_promising) else break
    place = places[number]
    reached = rooms[..to_wanted.size].find_where(
      room => home.can_set_down(place.table, room, spare: parking_slack)
    )
    if reached is some(index) {
      // From here on, only an earlier room would be better.
      best = (index, way_to(number, places))
      to_wanted.truncate(index)
    }

    if to_wanted.is_empty() { break }
    nearby = home.obstacles.near(place.table, stride_reach)
    for direction in directions {
      next = stride(home, nearby, place, number, direction)
      if not seen.add(next.fine_position()) { continue }
      middle = next.table.middle()
      remaining = to_wanted.filter_map(to_room => to_room.from(middle)).min() else continue
      edit crowd = crowds.get_or_insert(next.rough_position(), 0)
      estimate = next.cost + haste * remaining + crowding_cost * F64(crowd)
      frontier.push((estimate, places.size), is_more_promising)
      places.push(next)
      crowd += 1
    }
  }

  best
}

fn is_more_promising(a: (F64, Int), b: (F64, Int)) -> Bool { a.0 < b.0 }

// Small differences matter at a doorway, and elsewhere the search can be twice as coarse.
fn grain_at(home: House, table: Table) -> Int {
  line = Segment(table.uncle(), table.player())
  if home.doorways.any(doorway => line.distance_to(doorway.middle()) < 80.0) { 1 } else { 2 }
}

// Places that are nearly the same get the same number.
fn Place.rough_position(self) -> Int { @position(20.0, 6.0) }
fn Place.fine_position(self) -> Int { @position(4.0, 1.0) }

fn Place.position(self, centimeters: F64, degrees: F64) -> Int {
  middle = @table.middle() / F64(@grain)
  angle = @table.facing.degrees() / F64(@grain)
  spot = notch(middle.x, centimeters) * 1000 + notch(middle.y, centimeters)
  (spot * 1000 + notch(angle, degrees)) * 2 + @grain
}

fn stride(home: House, nearby: Obstacles, from: Place, parent: Int, direction: Direction) -> Place {
  var table = from.table, push_count = 0
  while push_count < stride_pushes * from.grain {
    table = walking.move(nearby, table, direction) else break
    push_count += 1
  }

  var cost = from.cost + F64(push_count) * walking.move_length
  if direction != from.direction { cost += turn_cost }
  if not nearby.allow(walking.attempt(table, direction)) { cost += scuff_cost }
  Place { table, grain: grain_at(home, table), parent, direction, push_count, cost }
}

fn way_to(last: Int, places: [Place]) -> List<Direction> {
  var way = List<Direction>(), next = some(last)
  while next is some(number) {
    way.grow_by(places[number].push_count, places[number].direction)
    next = places[number].parent
  }

  way.reversed()
}
