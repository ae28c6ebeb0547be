test "every house on the street has a way to its dining room" {
  set_time_limit(10m)
  for number in 1..=house_count { expect evening_at(number).request.room.kind == :dining_room }
}
