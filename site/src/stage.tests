// The plan has to show things where the rules have them, or the player bumps into thin air.
import test_tabs { BrowserTab, becomes_true, css, wait }
import ./builder
import ./page_helpers {
  carry_to_room, expect_same_points, facing, number_in, open_house, player, points_in, position,
  requested, uncle,
}

test "a house fits in the part of the world that's drawn" (number: u16) {
  for wall in builder.build(number).walls {
    for end in [wall.from - corner, wall.to - corner] {
      expect 10.0 < end.x < size.x - 10.0 and 10.0 < end.y < size.y - 10.0
    }
  }
}

test "the walls, the furniture and the names of the rooms are drawn where they are" with test_tabs {
  tab = open_house(13)
  home = builder.build(13)
  expect_same_points(
    points_in(tab, css(".walls")),
    home.walls.flat_map(wall => [wall.from, wall.to]),
  )

  // A wall is 14 cm thick, and its outline adds 3.
  expect number_in(tab, css(".walls"), "stroke-width") == 17.0
  expect tab.count(css(".furnishing")) == home.furniture.size
  for i, piece in home.furniture {
    drawing = ":nth-child({i + 1} of .furnishing)"
    expect position(tab, css(drawing)).distance_to(piece.center) < 0.1
    expect facing(tab, css(drawing)).distance_to(piece.along) < 0.001
    (width, depth) = (piece.item.width, piece.item.depth)
    expect rectangle(tab, css("{drawing} > :first-child"))
      == [-width / 2.0, -depth / 2.0, width, depth, piece.item.rounding]
  }

  for room in home.rooms() {
    expect room.contains(position(tab, css(".scene > text", text: room.kind.title)))
  }
}

test "each closet has the word written on it" with test_tabs {
  number = each(13, 21, 832)
  tab = open_house(number)
  names = tab.texts(css(".scene > text"))
  var places = List<Vector>()
  for i, name in names {
    if name == "closet" {
      places.push(position(tab, css(".scene > text:nth-of-type({i + 1})")))
    }
  }

  closets = builder.build(number).spaces.filter(space => space.kind == :closet)
  expect closets.size > 0 and places.size == closets.size
  for closet in closets { expect places.count(place => closet.contains(place)) == 1 }
}

// Its corner, size and rounding, to the millimeter.
fn rectangle(tab: BrowserTab, target: Str) -> List<F64> {
  ["x", "y", "width", "height", "rx"].map(
    name => (number_in(tab, target, name) * 10.0).round() / 10.0
  )
}

test "the table is drawn at its true size, between its carriers, before and after a leaf"
    with test_tabs {
  set_time_limit(2m)
  tab = open_house(13)
  tab.set_frame_rate(10)
  for x in [20.0, 40.0] {
    corners = [Vector(-x, -37.0), Vector(x, -37.0), Vector(x, 37.0), Vector(-x, 37.0)]
    expect points_in(tab, css(".carried > :first-child"))[..4] == corners
    expect position(tab, css(".carried")).distance_to(uncle(tab).toward(player(tab), 0.5)) < 0.2
    expect facing(tab, css(".carried")).distance_to((player(tab) - uncle(tab)).unit()) < 0.002
    carry_to_room(tab)
    wait(2s)
  }

  // The ends are half circles that bulge outward.
  expect tab.attribute(css(".carried > :first-child"), "d")
    == "M-60.0 -37.0L60.0 -37.0A37 37 0 0 1 60.0 37.0L-60.0 37.0A37 37 0 0 1 -60.0 -37.0Z"
}

test "the dashed line shows just the floor that the table needs" with test_tabs {
  tab = open_house(13)
  tab.click("Grandma, steer")
  expect becomes_true(20s, () => tab.count(css(".elbow-room")) == 1)
  expect builder.build(13).kind_at(position(tab, css(".carried"))) == :dining_room
  expect tab.attribute(css(".elbow-room"), "transform")
    == tab.attribute(css(".carried"), "transform")

  // That's a table of 114 cm by 74, with 38 all round for the chairs, and 40 for another leaf.
  expect rectangle(tab, css(".elbow-room")) == [-115.0, -75.0, 230.0, 150.0, 75.0]
}

test "the floor that's lit up is the requested room's" with test_tabs {
  tab = open_house(13)
  carry_to_room(tab)
  expect tab.count(css("#destination")) == 0
  wait(2s)
  expect tab.count(css("#destination")) == 1
  title = requested(tab)
  room = builder.build(13).rooms().first_where(each => each.kind.title == title)
    else panic("the house has no such room")
  expect_same_points(
    points_in(tab, css("#destination path")),
    room.patches.flat_map(patch => patch),
  )
}
