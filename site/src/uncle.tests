import ./helpers { facing_east, wall }

expect strain(facing_east(0.0, 0.0), facing_east(3.0, 4.0)) == 50_000

test "in the open he trails behind, and stands nearly still while the player walks round him" {
  table = facing_east(0.0, 0.0)
  expect follow(Obstacles([]), table, Vector(5.0, 0.0)) == facing_east(5.0, 0.0)
  turned = follow(Obstacles([]), table, Vector(0.0, 5.0)) else panic("nothing is in the way")
  expect turned.back().distance_to(table.back()) < 0.2
}

test "backed into a slanting wall, he sidesteps no further than he has to" {
  // The wall is a hair's breadth behind him and slants at 45 degrees, so he needs 5 cm of sideways
  // room. He stands beyond the table's end, so he gets that by moving the end 4.5 cm.
  obstacles = Obstacles([wall(-265.5, 100.0, -65.5, -100.0)])
  moved = follow(obstacles, facing_east(0.0, 0.0), Vector(-5.0, 0.0)) else panic("he has room")
  expect moved.back().y.is_near(4.7, 0.1)
}

test "backed squarely into a wall, he has no step to take" {
  obstacles = Obstacles([wall(-156.0, -100.0, -156.0, 100.0)])
  expect follow(obstacles, facing_east(0.0, 0.0), Vector(-5.0, 0.0)) is none
}
