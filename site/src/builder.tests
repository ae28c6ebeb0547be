import ./geometry { circle }
import ./helpers { inset_in }

test "a number always gives the same house, and the next gives another" (number: u16) {
  expect build(number) == build(number)
  expect build(number).walls != build(Int(number) + 1).walls
}

test "the table starts in the hall, clear of the walls" (number: u16) {
  home = build(number)
  expect home.obstacles.allow(home.first_table)
  expect home.kind_at(home.first_table.player()) == :hall
  expect home.kind_at(home.first_table.uncle()) == :hall
}

test "every edge of a space is solid, unless it has a doorway to another space" (number: u16) {
  home = build(number)
  for space in home.spaces {
    for edge in space.edges {
      middle = edge.middle()
      if home.doorways.any(doorway => doorway.distance_to(middle) < 1.0) {
        expect home.obstacles.leave_room_for(circle(middle, 50.0))
        expect home.kind_at(middle - edge.direction().turned_right() * 20.0) is not none
      } else {
        expect not home.obstacles.leave_room_for(circle(middle, 1.0))
      }
    }
  }
}

test "no two rooms have the same name, and the furniture is inside them" (number: u16) {
  home = build(number)
  rooms = home.rooms()
  expect Set.of(rooms.map(room => room.kind)).size == rooms.size
  for piece in home.furniture {
    expect home.kind_at(piece.center) is some(kind) and kind.items.has(piece.item)
  }
}

test "a carrier can stand right up to each wall and piece of furniture, and no nearer" {
  home = build(each(1..=20))
  for piece in home.furniture {
    for x in -100..=100 by 10 {
      for y in -100..=100 by 10 {
        spot = piece.center + Vector(F64(x), F64(y))
        gaps = home.walls.map(wall => wall.distance_to(spot) - 7.0)
          + home.furniture.map(other => -inset_in(other, spot))
        nearest = gaps.min() else panic("a house has walls")

        // Furniture is hollow, but nobody can get inside it.
        if nearest <= 0.1 { continue }
        expect home.obstacles.leave_room_for(circle(spot, nearest - 0.01))
        expect not home.obstacles.leave_room_for(circle(spot, nearest + 0.01))
      }
    }
  }
}
