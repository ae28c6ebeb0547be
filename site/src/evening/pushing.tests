import ../geometry { Segment }
import ../helpers { evening_at, follow_her_way, west }

test "however the player barges about, nothing jumps or goes through a wall" (
  number: u8,
  pushes: [(Direction, u8); 8],
) {
  set_time_limit(120s)
  var evening = evening_at(number)
  for (direction, times) in pushes {
    for _ in 0..times {
      before = evening.table
      evening.push(direction)
      expect before.front.distance_to(evening.table.front) < 5.01
      expect before.back().distance_to(evening.table.back()) < 12.0
      line = Segment(evening.table.uncle(), evening.table.player())
      expect not evening.home.walls.any(wall => wall.crosses(line))
    }

    expect evening.home.kind_at(evening.table.uncle()) is not none
  }
}

test "a table that's down can't be moved, and its trip can't be redone" {
  var evening = evening_at(1)
  follow_her_way(edit evening)
  down = evening
  evening.push(west)
  evening.restart_trip()
  expect evening == down and evening.phase == :set_down
}
