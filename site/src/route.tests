import ./builder
import ./geometry { Capsule, Segment, Vector }
import ./helpers { east, facing_east, wall }
import ./obstacles { Obstacles }

// A hall runs east along y = 0 to 170, and has a door from x = 700 to 845 into a large room.
fn house_with(south_wall: List<Capsule>) -> House {
  corners = [Vector(500.0, -600.0), Vector(1300.0, -600.0), Vector(1300.0, 0.0), Vector(500.0, 0.0)]
  edges = List.filled_by(4, i => Segment(corners[i], corners[(i + 1) % 4]))
  walls = [edges[3], edges[0], edges[1]].map(edge => Capsule { spine: edge, radius: 5.0 })
    + south_wall
    + [
      wall(0.0, 0.0, 700.0, 0.0), wall(845.0, 0.0, 1300.0, 0.0),
      wall(0.0, 0.0, 0.0, 170.0), wall(900.0, 0.0, 900.0, 170.0),
    ]
  room = Space { kind: :parlor, patches: [], edges, center: Vector(900.0, -300.0) }
  doorway = Segment(Vector(700.0, 0.0), Vector(845.0, 0.0))
  House { ..builder.build(1), spaces: [room], doorways: [doorway], obstacles: Obstacles(walls) }
}

fn plain_house() -> House { house_with([wall(0.0, 170.0, 900.0, 170.0)]) }

fn house_with_closet() -> House {
  house_with([
    wall(0.0, 170.0, 340.0, 170.0), wall(340.0, 170.0, 340.0, 340.0),
    wall(340.0, 340.0, 690.0, 340.0), wall(690.0, 340.0, 690.0, 170.0),
    wall(690.0, 170.0, 900.0, 170.0),
  ])
}

test "a turn that a short table makes is too tight for a long one, unless there's a closet" {
  short = facing_east(450.0, 85.0)
  long = facing_east(450.0, 85.0, leaves: 6)
  room = plain_house().spaces[0]
  expect find(plain_house(), short, room) is not none
  expect find(plain_house(), long, room) is none
  expect find(house_with_closet(), long, room) is not none
}

test "pushes don't lead to a room if they stop short, hit a wall, or were meant for a shorter table" {
  home = plain_house()
  room = home.spaces[0]
  start = facing_east(450.0, 85.0)
  way = find(home, start, room) else panic("a short table can make the turn")
  expect leads_to(home, start, room, way)
  expect not leads_to(home, start, room, [])
  expect not leads_to(home, start, room, way[..way.size / 2])
  expect not leads_to(home, start, room, way + List.filled(200, Direction(east)))
  expect not leads_to(home, Table { ..start, leaves: 6 }, room, way)
}

test "the table can get to every room before it has any leaves" {
  home = builder.build(each(1..=12))
  for room in home.rooms() { expect find(home, home.first_table, room) is not none }
}

test "the tables along a way begin at its start, and follow each push" {
  start = facing_east(450.0, 85.0)
  expect tables_along(plain_house(), start, []) == [start]
  expect tables_along(plain_house(), start, [east, east])
    == [start, facing_east(455.0, 85.0), facing_east(460.0, 85.0)]
}

test "a way uses just the arrow keys' directions, and ends with 8 cm to spare" {
  home = builder.build(each(1..=4))
  for room in home.rooms() {
    way = find(home, home.first_table, room) else panic("a short table goes anywhere")
    expect way.all(direction => direction % 4 == 0)
    tables = tables_along(home, home.first_table, way)
    expect home.can_set_down(tables[way.size], room, spare: 8.0)
  }
}

test "a closer look prefers an earlier room to a nearer one, and its way is as easy to walk" {
  set_time_limit(2m)
  home = builder.build(each(1..=4))
  for rooms in [home.rooms(), home.rooms().reversed()] {
    (room, way) = find_closely(home, home.first_table, rooms) else panic("it goes anywhere")
    expect room == rooms[0] and way.all(direction => direction % 4 == 0)
    tables = tables_along(home, home.first_table, way)
    expect home.can_set_down(tables[way.size], room, spare: 8.0)
  }
}

test "a closer look settles for a later room if an earlier one is out of reach" {
  set_time_limit(2m)
  home = house_with_closet()
  room = home.spaces[0]
  no_floor = Space { ..room, kind: :library, edges: room.edges[..1] }
  start = facing_east(450.0, 85.0)
  expect find_closely(home, start, [no_floor, room])?.0 == room
  expect find_closely(home, start, []) is none
}

test "a closer look finds no way round a turn that's too tight" {
  set_time_limit(2m)
  expect find_closely(plain_house(), facing_east(450.0, 85.0, leaves: 6), plain_house().spaces)
    is none
}
