import ./geometry { Capsule, Segment }
import ./helpers { east, facing_east, heading, north, south, south_east, wall, west }

expect direction_of(Vector(9.0, 0.0)) == east and direction_of(Vector(0.0, 9.0)) == south
expect direction_of(Vector(-9.0, 0.0)) == west and direction_of(Vector(0.0, -9.0)) == north
expect direction_of(Vector(9.0, -9.0)) == 28

test "a push in the open leaves no mark" {
  obstacles = Obstacles([wall(47.0, -500.0, 47.0, 500.0)])
  expect move_or_slide(obstacles, facing_east(0.0, 0.0), east) == facing_east(5.0, 0.0)
  expect scuffs_from_push(obstacles, facing_east(0.0, 0.0), east).is_empty()
}

test "walking into a wall at a slant slides along it, and scuffs it" {
  obstacles = Obstacles([wall(41.5, -500.0, 41.5, 500.0)])
  table = facing_east(0.0, 0.0)
  expect move(obstacles, table, south_east) is none
  moved = move_or_slide(obstacles, table, south_east) else panic("there's room to slide")
  expect moved.front.distance_to(Vector(0.0, 5.0)) < 0.001
  expect scuffs_from_push(obstacles, table, south_east).map(scuff => scuff.at.x) == [36.5]
}

test "walking squarely into a wall goes nowhere, and scuffs it" {
  obstacles = Obstacles([wall(41.5, -500.0, 41.5, 500.0)])
  expect move_or_slide(obstacles, facing_east(0.0, 0.0), east) is none
  expect scuffs_from_push(obstacles, facing_east(0.0, 0.0), east).map(scuff => scuff.at)
    == [Vector(36.5, 0.0)]
}

// The unit vector that's this many directions clockwise from east.
fn bearing(directions: Int) -> Vector {
  angle = (F64(directions) * 11.25).to_radians()
  Vector(angle.cos(), angle.sin())
}

test "a push in the open goes 5 cm the way that it's steered, with the uncle straight behind" {
  table = facing_east(0.0, 0.0, leaves: 3)
  for number in 0..32 {
    direction = direction_of(bearing(number))
    expect direction == number
    moved = move(Obstacles([]), table, direction) else panic("nothing is in the way")
    expect moved.front.distance_to(bearing(number) * 5.0) < 0.001
    expect attempt(table, direction) == moved
  }
}

test "a push between two directions goes to the nearer one" {
  expect direction_of(Vector(100.0, 9.0)) == 0 and direction_of(Vector(100.0, 11.0)) == 1
  expect direction_of(Vector(100.0, -9.0)) == 0 and direction_of(Vector(100.0, -11.0)) == 31
}

test "whichever way a wall faces, a slanting push slides to its own side, and a square one stops" {
  side = each(-1, 1)
  for toward_wall in 0..32 {
    (ahead, along) = (bearing(toward_wall), bearing(toward_wall + side * 8))
    spine = Segment(ahead * 41.5 - along * 500.0, ahead * 41.5 + along * 500.0)
    obstacles = Obstacles([Capsule { spine, radius: 5.0 }])
    table = Table { front: Vector {}, facing: ahead }
    for slant in 0..=8 {
      moved = move_or_slide(obstacles, table, (toward_wall + side * slant).floor_mod(32))
      if slant < 2 {
        expect moved is none
      } else {
        expect moved is some(slid) and slid.front.distance_to(along * 5.0) < 0.001
      }
    }
  }
}

test "every move or slide toward a target gets nearer to it, so the walk there ends" {
  table = facing_east(0.0, 0.0)
  obstacles = Obstacles([wall(41.5, -500.0, 41.5, 500.0)])
  for degrees in 0..360 {
    for millimeters in 0..=200 by 2 {
      target = heading(degrees) * (F64(millimeters) / 10.0)
      direction = direction_toward(table.front, target) else {
        expect target.length() < 10.0
        continue
      }

      moved = move_or_slide(obstacles, table, direction) else continue
      expect moved.front.distance_to(target) < target.length()
    }
  }
}
