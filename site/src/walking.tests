import ./helpers { east, facing_east, north, south, south_east, wall, west }

expect direction_of(Vector(9.0, 0.0)) == east and direction_of(Vector(0.0, 9.0)) == south
expect direction_of(Vector(-9.0, 0.0)) == west and direction_of(Vector(0.0, -9.0)) == north
expect direction_of(Vector(9.0, -9.0)) == 28

test "a step in the open leaves no mark" {
  obstacles = Obstacles([wall(47.0, -500.0, 47.0, 500.0)])
  expect step_or_slide(obstacles, facing_east(0.0, 0.0), east) == facing_east(5.0, 0.0)
  expect scuffs_from_step(obstacles, facing_east(0.0, 0.0), east).is_empty()
}

test "walking into a wall at a slant slides along it, and scuffs it" {
  obstacles = Obstacles([wall(41.5, -500.0, 41.5, 500.0)])
  table = facing_east(0.0, 0.0)
  expect step(obstacles, table, south_east) is none
  moved = step_or_slide(obstacles, table, south_east) else panic("there's room to slide")
  expect moved.front.distance_to(Vector(0.0, 5.0)) < 0.001
  expect scuffs_from_step(obstacles, table, south_east).map(scuff => scuff.at.x) == [36.5]
}

test "walking squarely into a wall goes nowhere, and scuffs it" {
  obstacles = Obstacles([wall(41.5, -500.0, 41.5, 500.0)])
  expect step_or_slide(obstacles, facing_east(0.0, 0.0), east) is none
  expect scuffs_from_step(obstacles, facing_east(0.0, 0.0), east).map(scuff => scuff.at)
    == [Vector(36.5, 0.0)]
}
