import ./helpers { facing_east, wall }

type Coordinate = Int where -250 <= it <= 250

test "the boxes hide nothing that the table touches" (
  ends: (Coordinate, Coordinate, Coordinate, Coordinate),
  facing: (Coordinate, Coordinate),
) {
  shape = wall(F64(ends.0), F64(ends.1), F64(ends.2), F64(ends.3))
  table = Table { front: Vector {}, facing: Vector(F64(facing.0), F64(facing.1)).unit(), leaves: 2 }
  expect Obstacles([shape]).allow(table) == table.parts().all(part => shape.gap_to(part) >= 0.0)
}

test "each carrier needs room, as well as the top" {
  obstacles = Obstacles([wall(0.0, -100.0, 0.0, 100.0)])
  expect obstacles.allow(facing_east(-42.0, 0.0)) and not obstacles.allow(facing_east(-40.0, 0.0))
  expect obstacles.allow(facing_east(156.0, 0.0)) and not obstacles.allow(facing_east(154.0, 0.0))
  expect not obstacles.allow(facing_east(60.0, 0.0))
}

test "a door frame is scuffed on the side that faces the table" {
  obstacles = Obstacles([wall(-60.0, 41.0, -60.0, 200.0)])
  expect obstacles.scuffs_from(facing_east(0.0, 0.0))
    == [Scuff { at: Vector(-60.0, 36.0), outward: Vector(0.0, -1.0) }]
  expect obstacles.scuffs_from(facing_east(0.0, -2.0)).is_empty()
}

test "the top, the player and the uncle each scuff all that they meet" {
  obstacles = Obstacles([
    wall(-60.0, 41.0, -60.0, 200.0),
    wall(40.0, -100.0, 40.0, 100.0),
    wall(16.0, -24.0, 100.0, -24.0),
    wall(-154.0, -100.0, -154.0, 100.0),
  ])
  expect obstacles.scuffs_from(facing_east(0.0, 0.0)).map(scuff => scuff.at)
    == [Vector(-60.0, 36.0), Vector(35.0, 0.0), Vector(16.0, -19.0), Vector(-149.0, 0.0)]
}
