import ../helpers { dinner_at, east, evening_at, finish_trip, follow, follow_her_way, keep_pushing }

test "an evening is replayed exactly, at each doorbell, each time that it's down, and at dinner" {
  set_time_limit(120s)
  var evening = evening_at(each(21, 37, 416))
  while evening.phase == :carrying {
    expect evening.replayed() == evening
    follow_her_way(edit evening)
    expect evening.replayed() == evening
    evening.wait_for_doorbell()
  }

  expect evening.replayed() == evening
}

test "however the player barges about, a finished trip is replayed with all of its scuffs" (
  number: u8,
  pushes: [(Direction, u8); 3],
) {
  set_time_limit(120s)
  var evening = evening_at(number)
  for (direction, times) in pushes { keep_pushing(edit evening, direction, times: times) }

  follow(edit evening, evening.way_from_here() else [])
  if evening.phase == :carrying {
    // Grandma is stumped, and the trip can't be finished.
    evening.restart_trip()
  }

  expect evening.replayed() == evening
}

test "leaning on a wall is recorded for the scuff that it leaves, and not for as long as it lasts" {
  var evening = evening_at(9)
  keep_pushing(edit evening, east, times: 300)
  recorded = evening.trip.steps.size
  expect recorded > evening.trip.path.size
  keep_pushing(edit evening, east, times: 300)
  expect evening.trip.steps.size == recorded
  follow(edit evening, evening.way_from_here() else [])
  expect evening.phase == :set_down and evening.replayed() == evening
}

type Breach =
  | no_trips
  | another_first_room
  | stops_short
  | goes_on_once_down
  | no_way
  | way_to_another_room
  | same_room_twice
  | hall
  | room_of_another_house
  | half_a_trip
  | served_while_carrying

test "recipes that break a rule aren't replayed" {
  var evening = evening_at(14)
  for _ in 0..2 { finish_trip(edit evening) }
  var recipes = evening.recipes()
  expect Evening.replay(evening.home, recipes, false) == evening
  breach = each(Breach.all)
  match breach {
    :no_trips => recipes.clear()
    :another_first_room => recipes[0].to = :kitchen
    :stops_short => _ = recipes[1].steps.pop()
    :goes_on_once_down => recipes[1].steps.push(east)
    :no_way => recipes[2].way.truncate(10)
    :way_to_another_room => recipes[2].to = :kitchen
    :same_room_twice => recipes[2] = Recipe { ..recipes[1], way: [], steps: [] }
    :hall => recipes[2].to = :hall
    :room_of_another_house => recipes[2].to = :music_room
    :half_a_trip => recipes[2].steps = recipes[2].way[..10]
    :served_while_carrying => {}
  }

  expect Evening.replay(evening.home, recipes, breach == :served_while_carrying) is none
}

test "no trip is replayed after the sixth leaf's" {
  set_time_limit(120s)
  evening = dinner_at(6)
  one_more = Recipe { ..evening.earlier_trips[0].recipe(), steps: [] }
  expect Evening.replay(evening.home, evening.recipes() + [one_more], false) is none
}
