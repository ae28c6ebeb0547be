import codec
import test_tabs { css }
import ../builder
import ../geometry { Vector }
import ../helpers { dinner_at }
import ../page_helpers { expect_same_points, facing, number_in, open_at_dinner, points_in }

with test_tabs

fn sweep(trip_number: Int) -> Text { ":nth-child({trip_number + 1} of .sweep)" }

test "the swept path is the table's whole top, at the start of each trip and after every move" {
  set_time_limit(5m)
  tab = open_at_dinner(14)
  expect tab.count(css(".swept")) == 7
  for i, trip in dinner_at(14).trips() {
    // A line that's 74 cm wide, with round ends, has the shape of the top if it stops 37 cm short.
    swept = css("{sweep(i)} > [stroke-linecap='round'] > .swept")
    expect number_in(tab, swept, "stroke-width") == 74.0 and number_in(tab, swept, "opacity") >= 0.1
    tables = [trip.request.start] + trip.path
    expect_same_points(
      points_in(tab, swept),
      tables.flat_map(table => [
        table.back() + table.facing * 37.0,
        table.front - table.facing * 37.0,
      ]),
    )

    // Every sixth is outlined too, clockwise from its back left corner.
    var corners = List<Vector>()
    for move in 0..tables.size by 6 {
      spine = tables[move].top().spine
      right = tables[move].facing.turned_right() * 37.0
      corners.extend([spine.from - right, spine.to - right, spine.to + right, spine.from + right])
      corners.push(spine.from - right)
    }

    expect_same_points(points_in(tab, css("{sweep(i)} .swept + path")), corners)
  }
}

test "each trip has a color of its own, which is the same in the list and in the picture" {
  set_time_limit(5m)
  tab = open_at_dinner(37)  // No evening on the street is shorter.
  expect Set.of(trip_colors.map(color => "{color}")).size == 7
  for i in 0..4 {
    color = tab.attribute(css("{sweep(i)} > g"), "stroke") else panic("it has no color")
    expect color == trip_colors[i]
    channels = codec.from_hex(color[1..]) else panic("it isn't in hex")
    expect tab.attribute(css(".trips button:nth-of-type({i + 1}) .swatch"), "style")
      == "background-color: rgb({channels[0]}, {channels[1]}, {channels[2]});"
  }
}

test "the picture has the house's walls, with the table and each scuff turned as they were left" {
  set_time_limit(5m)
  tab = open_at_dinner(14)
  played = dinner_at(14)
  expect_same_points(
    points_in(tab, css("#keepsake .walls")),
    played.home.walls.flat_map(wall => [wall.from, wall.to]),
  )
  expect facing(tab, css(".feast")).distance_to(played.table.facing) < 0.001
  for i, scuff in played.scuffs() {
    expect facing(tab, css(":nth-child({i + 1} of .scuff)")).distance_to(scuff.outward) < 0.001
  }

  // Grandma judges the whole evening's scuffs, and not just the last trip's.
  expect played.trip.scuffs.size <= 10 and 31 <= played.scuffs().size <= 70
  expect tab.texts(css(".quote q")) == ["I was meaning to repaint anyway."]
}

test "the picture is large enough for the house, so no wall's scuffs are cut off" {
  set_time_limit(5m)
  view_box = open_at_dinner(37).attribute(css("#keepsake"), "viewBox") else ""
  [left, top, width, height] =
    view_box.words().list().filter_map(word => word.to_float()) else panic("it isn't a box")
  for number in 1..=20 {
    for end in builder.build(number).walls.flat_map(wall => [wall.from, wall.to]) {
      expect 30.0 < end.x - left < width - 30.0 and 30.0 < end.y - top < height - 30.0
    }
  }
}
