fn plan_for(seed: Int) -> Blueprint {
  var rng = random.new(seed)
  Blueprint(edit rng)
}

test "no two plots share a square" (seed: u32) {
  plan = plan_for(seed)
  for number, plot in plan.plots { expect plot.cells.all(cell => plan.plot_at(cell) == number) }
}

test "every room and closet has a door to the hall" (seed: u32) {
  plan = plan_for(seed)
  for plot in plan.plots[1..] {
    expect plan.doors.any(door => plan.is_hall(door.outside) and plot.cells.has(door.inside))
  }
}

test "a plan has rooms to choose from, and closets to back into" (seed: u32) {
  plan = plan_for(seed)
  expect 5 <= plan.plots.count(plot => plot.purpose == :room) <= 7
  expect plan.plots.any(plot => plot.purpose == :closet)
  expect plan.entrance().column == 0 and plan.is_hall(plan.entrance().moved(1, 0))
}
