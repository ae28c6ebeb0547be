import ./dining_table { Leaves }
import ./geometry { circle }
import ./helpers { Degrees, facing_east, heading, wall }

expect strain(facing_east(0.0, 0.0), facing_east(3.0, 4.0)) == 50_000

test "in the open he trails behind, and stands nearly still while the player walks round him" {
  table = facing_east(0.0, 0.0)
  expect follow(Obstacles([]), table, Vector(5.0, 0.0)) == facing_east(5.0, 0.0)
  turned = follow(Obstacles([]), table, Vector(0.0, 5.0)) else panic("nothing is in the way")
  expect turned.back().distance_to(table.back()) < 0.2
}

test "backed into a slanting wall, he shuffles aside no further than he has to" {
  // The wall is a hair's breadth behind him and slants at 45 degrees, so he needs 5 cm of sideways
  // room. He stands beyond the table's end, so he gets that by moving the end 4.5 cm.
  obstacles = Obstacles([wall(-265.5, 100.0, -65.5, -100.0)])
  moved = follow(obstacles, facing_east(0.0, 0.0), Vector(-5.0, 0.0)) else panic("he has room")
  expect moved.back().y.is_near(4.7, 0.1)
}

test "backed squarely into a wall, he has no move to make" {
  obstacles = Obstacles([wall(-156.0, -100.0, -156.0, 100.0)])
  expect follow(obstacles, facing_east(0.0, 0.0), Vector(-5.0, 0.0)) is none
}

test "the strain is at his end, whatever the player's end does" {
  table = facing_east(0.0, 0.0)
  south = Vector(0.0, 1.0)
  expect strain(table, Table { front: Vector(-114.0, 114.0), facing: south }) == 0

  // A quarter turn about the front takes his end across a square whose sides are 114 cm.
  expect strain(table, Table { ..table, facing: south }) == 1_612_203
}

test "he dodges a post on either side by the smallest shuffle that clears it, up to 10 cm" {
  side = each(-1.0, 1.0)
  table = facing_east(0.0, 0.0)
  for (overlap, shuffle) in [(0.5, 1.0), (2.0, 2.5), (4.0, 4.5), (7.0, 7.0), (11.0, 10.0)] {
    moved = follow(post_at_elbow(side, overlap), table, table.front) else panic("he can dodge it")
    expect moved.back().y.is_near(-side * shuffle, 0.05)
  }

  expect follow(post_at_elbow(side, 12.0), table, table.front) is none
}

// A post that reaches this far into the floor that he takes up, behind `facing_east(0.0, 0.0)`.
fn post_at_elbow(side: F64, overlap: F64) -> Obstacles {
  Obstacles([circle(Vector(-130.0, side * (21.0 - overlap)), 1.0)])
}

// A plain model of his eleven moves, which goes by angles.
fn model_moves(table: Table, front: Vector) -> List<Table> {
  angle = table.facing.y.atan2(table.facing.x)
  [-10.0, -7.0, -4.5, -2.5, -1.0, 0.0, 1.0, 2.5, 4.5, 7.0, 10.0].map(shuffle => {
    x = table.back().x - shuffle * angle.sin()
    y = table.back().y + shuffle * angle.cos()
    turned = (front.y - y).atan2(front.x - x)
    Table { ..table, front, facing: Vector(turned.cos(), turned.sin()) }
  })
}

test "wherever a post stands beside him, his end moves as little as a clear move allows" (
  leaves: Leaves,
  facing: Degrees,
) {
  table = Table { front: Vector {}, facing: heading(facing), leaves }
  for bearing in 0..360 by 10 {
    obstacles = Obstacles([circle(table.uncle() + heading(bearing) * 25.5, 5.0)])
    for push in 0..360 by 30 {
      front = heading(push) * 5.0
      clear = model_moves(table, front).filter(move => obstacles.allow(move))
      least = clear.map(move => move.back().distance_to(table.back())).min()
      match follow(obstacles, table, front) {
        some(taken) => expect least?.is_near(taken.back().distance_to(table.back()), 0.001) == true
        none => expect least is none
      }
    }
  }
}
