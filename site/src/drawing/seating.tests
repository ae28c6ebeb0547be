import test_tabs { css, role, wait }
import ../dining_table { most_leaves, seats }
import ../family { Relative }
import ../helpers { dinner_at, facing_east }
import ../page_helpers { facing, number_in, open_at_dinner, open_house, position }

test "every seat is just off the table's edge, faces it, and has 40 cm to itself" {
  leaves = Leaves(each(0..=most_leaves))
  top = facing_east(57.0 + 20.0 * F64(leaves), 0.0, leaves: leaves).top()
  for seat in seats(leaves) {
    place = place_of(seat, leaves, 25.0)
    expect (top.spine.distance_to(place) - top.radius).is_near(25.0, 0.001)
    expect (top.spine.nearest_to(place) - place).unit().distance_to(facing_of(seat)) < 0.001
    for other in seats(leaves) {
      expect other == seat or place_of(other, leaves, 25.0).distance_to(place) >= 40.0
    }
  }
}

test "the chart has you at the head, Otto at the foot, and a grandparent on each side"
    with test_tabs {
  tab = open_house(13)
  places: List<(Relative, F64, F64)> = [
    (:you, 82.0, 0.0), (:otto, -82.0, 0.0), (:bea, 0.0, -62.0), (:lou, 0.0, 62.0),
  ]
  for i, (who, x, y) in places {
    face = ".seating [aria-label='{who.title}']"
    expect position(tab, css(face)) == Vector(x, y)
    expect tab.attribute(css("{face} .pop > circle"), "fill") == who.shirt

    // Each plate is on the table, in front of its guest.
    plate = position(tab, css(".seating > circle:nth-of-type({i + 1})"))
    expect plate == Vector(x, y) - Vector(x, y).unit() * 41.0
  }
}

test "at dinner, the twelve chairs stand round the table, on the floor that was kept for them"
    with test_tabs {
  set_time_limit(5m)
  tab = open_at_dinner(60)

  // With four leaves the table is 274 cm by 74, and each diner is 14 cm from its edge.
  var expected: List<(Vector, Vector)> = [
    (Vector(151.0, 0.0), Vector(-1.0, 0.0)),
    (Vector(-151.0, 0.0), Vector(1.0, 0.0)),
  ]
  for x in [-80.0, -40.0, 0.0, 40.0, 80.0] {
    expected.extend([(Vector(x, -51.0), Vector(0.0, 1.0)), (Vector(x, 51.0), Vector(0.0, -1.0))])
  }

  guests = dinner_at(60).guests
  expect tab.count(css(".diner")) == 12
  for i, (place, toward_table) in expected {
    diner = ".feast > :nth-child({i + 1} of .diner)"
    expect position(tab, css(diner)) == place
    expect facing(tab, css(diner)).distance_to(toward_table) < 0.001
    expect 14.0 - number_in(tab, css("{diner} > rect"), "x") == 38.0
    expect tab.attribute(css("{diner} ellipse:first-of-type"), "fill") == guests[i].relative.shirt
  }

  // Each leaf lies between the two who came with it.
  for i, x in [-40.0, 0.0, 40.0, 80.0] {
    expect position(tab, css(".feast > g:nth-of-type({i + 1})")) == Vector(x, 0.0)
  }
}

test "the keyboard can find out who sits at the foot of the table" with test_tabs {
  tab = open_house(13)
  for _ in 0..3 { tab.press("tab") }
  wait(1s)
  expect tab.texts(role(:tooltip)) == ["Uncle Otto"]
}
