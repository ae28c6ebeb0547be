import ./helpers { dinner_at, evening_with_one_room, finish_trip }

expect tip(:unasked, true).starts_with("Nearly!")

// Someone who is wedged in the right room's doorway still has to be told how to get out.
expect tip(:stumped, true).contains("redo this trip")

test "a meal that begins with leaves to spare says why" {
  var played = evening_with_one_room()
  finish_trip(edit played)
  expect ending(played)
    == "Nobody can see where a longer table would go, so all 4 of you sit down in the dining room."
}

test "a meal that begins after the last leaf says so" {
  set_time_limit(120s)
  expect ending(dinner_at(4)).starts_with("There are no more leaves, so all 16 of you sit")
}

test "only an evening with no scuffs is told that it left no mark" {
  for scuffs in 0..=100 {
    expect verdict(scuffs).starts_with("Not a single mark.") == (scuffs == 0)
  }
}

test "Grandma's verdict changes after 10, 30 and 70 scuffs" {
  for scuffs in [1, 10] { expect verdict(scuffs).starts_with("Hardly a scratch") }
  for scuffs in [11, 30] { expect verdict(scuffs).starts_with("We can hang pictures") }
  for scuffs in [31, 70] {
    expect verdict(scuffs).starts_with("I was meaning to repaint")
  }

  expect verdict(71).starts_with("Well. The house is still standing")
}
