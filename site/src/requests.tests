import ./builder
import ./helpers { evening_at, finish_trip }

test "the family asks for a room that it hasn't tried, and goes back only once it has tried them all" {
  home = builder.build(each(1, 13))
  var tried = List<Kind>()
  for _ in 0..=home.rooms().size {
    request = next_request(home, home.first_table, tried) else panic("a short table goes anywhere")
    expect tried.has(request.room.kind) == (tried.size == home.rooms().size)
    tried.push(request.room.kind)
  }
}

test "a doorbell goes back to a room only if no way is found to a new one" {
  set_time_limit(120s)
  var evening = evening_at(each(1, 14))
  while evening.phase == :carrying {
    tried = evening.earlier_trips.map(trip => trip.room())
    if tried.has(evening.trip.room()) {
      for room in evening.home.rooms() {
        expect tried.has(room.kind) or route.find(evening.home, evening.table, room) is none
      }
    }

    finish_trip(edit evening)
  }
}
