import ./helpers {
  east, evening_at, evening_with_one_room, finish_trip, follow, follow_her_way, keep_pushing,
}
import ./trip { Outcome }

test "every request can be met, and every doorbell brings a leaf and two new relatives" {
  set_time_limit(120s)
  var evening = evening_at(each(1, 4, 6))
  expect evening.trip.room() == :dining_room
  for doorbells in 0..=6 {
    expect evening.phase == :carrying and evening.table.leaves == doorbells
    expect Set.of(evening.guests.map(guest => guest.relative)).size == 4 + 2 * doorbells
    follow_her_way(edit evening)
    expect evening.phase == :set_down
    expect evening.home.kind_at(evening.table.uncle()) == evening.trip.room()
    expect evening.home.kind_at(evening.table.player()) == evening.trip.room()
    evening.wait_for_doorbell()
  }

  expect evening.phase == :dining and evening.trips().size == 7
}

test "the meal begins early if there's no other room to go to" {
  var evening = evening_with_one_room()
  finish_trip(edit evening)
  expect evening.phase == :dining and evening.table.leaves == 0 and evening.guests.size == 4
}

test "the doorbell doesn't ring while the table is being carried" {
  var evening = evening_at(1)
  evening.wait_for_doorbell()
  expect evening == evening_at(1)
}

test "whoever makes Grandma's pushes alone gets a star for each trip, once its table is down" {
  set_time_limit(120s)
  var evening = evening_at(37)
  for stars in 0..4 {
    expect evening.stars() == stars
    follow_her_way(edit evening)
    expect evening.trip.outcome() == :matched and evening.stars() == stars + 1
    evening.wait_for_doorbell()
  }

  expect evening.phase == :dining and evening.stars() == 4
}

test "any one step of Grandma's costs the star, in a replay too, unless the trip is redone" {
  var evening = evening_at(24)
  way = evening.trip.request.way
  hers = each(0, 1, 50)
  follow(edit evening, way[..hers])
  evening.push(way[hers], is_grandmas: true)
  var redone = copy evening
  follow(edit evening, way[hers + 1..])
  expect evening.phase == :set_down and evening.trip.scuffs.size == evening.trip.par
  expect evening.trip.outcome() == :helped and evening.stars() == 0
  expect evening.replayed() == evening
  evening.wait_for_doorbell()
  expect evening.replayed() == evening and not evening.trip.is_helped

  redone.restart_trip()
  follow_her_way(edit redone)
  redone.push(east, is_grandmas: true)  // This comes too late to be a step.
  expect redone.stars() == 1 and redone.replayed() == redone
}

test "holding right beats par in one house, matches it in another, and is over it in a third" {
  (number, outcome, stars) = each((832, Outcome.beaten, 1), (24, :matched, 1), (14, :over_par, 0))
  var evening = evening_at(number)
  keep_pushing(edit evening, east, times: 500)
  expect evening.phase == :set_down
  expect evening.trip.outcome() == outcome and evening.stars() == stars
}

fn Evening.replayed(self) -> Evening? { Evening.replay(@home, @recipes(), @phase == :dining) }
