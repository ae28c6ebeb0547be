import ./helpers { east, evening_at, finish_trip, follow, keep_pushing, west }
import ./requests { Request }

test "each trip's par is what Grandma's pushes leave from its start" {
  set_time_limit(120s)
  var evening = evening_at(each(14, 37, 832))
  while evening.phase == :carrying {
    par = evening.trip.par
    follow(edit evening, evening.way_from_here() else [])
    expect evening.phase == :set_down and evening.trip.scuffs.size == par
    evening.wait_for_doorbell()
  }
}

test "par stays fixed through a trip and a redo, and depends on where the last trip ended" {
  var evening = evening_at(14)
  keep_pushing(edit evening, west, times: 40)
  expect evening.trip.par == 1
  evening.restart_trip()
  expect evening.trip.par == 1

  var by_grandma = copy evening
  finish_trip(edit by_grandma)
  keep_pushing(edit evening, east, times: 500)
  expect evening.trip.scuffs.size == 3 and evening.trip.par == 1
  evening.wait_for_doorbell()
  expect by_grandma.trip.par == 0 and evening.trip.par == 1 and evening.table.leaves == 1
}

test "pushes of a way that come after the table is down add nothing to par" {
  evening = evening_at(14)
  Request { room, start, way } = evening.trip.request
  expect par_of(evening.home, start, room, way + List.filled(200, east)) == 1
}
