import test_tabs { css, wait }
import ./builder
import ./family { Party }
import ./geometry { Vector }
import ./page_helpers {
  carry_to_room, figures, finish_trips, open_house, player, position, requested, uncle,
}

with test_tabs

test "each doorbell adds a leaf and two places, and names another room" {
  set_time_limit(3m)
  tab = open_house(13)
  tab.set_frame_rate(10)
  plan = builder.build(13)
  var last_room = ""
  for leaves, meters in ["1.14 m", "1.54 m", "1.94 m"] {
    expect figures(tab).starts_with("{leaves}, {4 + 2 * leaves}, {meters}, ")
    expect tab.count(css(".seating [role=listitem]")) == 4 + 2 * leaves
    expect tab.count(css(".carried .leaf")) == leaves
    expect player(tab).distance_to(uncle(tab)).is_near(146.0 + 40.0 * F64(leaves), 0.2)
    room = requested(tab)
    expect room != last_room
    expect plan.kind_at(position(tab, css(".signpost")))?.title == room
    carry_to_room(tab)
    expect plan.kind_at(player(tab))?.title == room and plan.kind_at(uncle(tab))?.title == room
    last_room = room
    wait(3s)
  }
}

test "the two who are announced sit on either side of the new leaf" {
  tab = open_house(13)
  carry_to_room(tab)
  wait(3s)
  party = Party.all.first_where(each => tab.has_text(css(".request"), each.first.title))
    else panic("nobody is announced")
  expect position(tab, css(".place-{party.first.name}")) == Vector(20.0, -62.0)
  expect position(tab, css(".place-{party.second.name}")) == Vector(20.0, 62.0)
}

test "a way that only the second look finds rings the doorbell, and Grandma can steer it" {
  set_time_limit(5m)
  (number, rooms, shown) = each(
    (14, "dining room, conservatory, bathroom, parlor, kitchen", "5, 14, 3.14 m, 18"),
    (416, "dining room, conservatory, kitchen", "3, 10, 2.34 m, 20"),
  )
  tab = open_house(number)
  for room in rooms.split_text(", ") {
    expect requested(tab) == room
    finish_trips(tab, 1)
  }

  expect tab.is_visible("Ding dong!") and figures(tab) == shown
  next_room = requested(tab)
  carry_to_room(tab)
  expect builder.build(number).kind_at(player(tab))?.title == next_room
}

data Slow {}

Slow is Timing {
  fn shortest_pause(self) -> Duration { 5s }
}

test "after two seconds of each long pause, the family is said to be still deciding"
    with Timing = Slow {} {
  set_time_limit(2m)
  tab = open_house(21)
  tab.set_frame_rate(10)
  for room in ["parlor", "conservatory"] {
    carry_to_room(tab)
    wait(1800ms)
    expect tab.texts(css(".request > p")) == ["Everybody listens for the door."]
    wait(300ms)
    expect tab.texts(css(".request > p")) == ["The family is still deciding…"]
    wait(3s)
    expect tab.texts(css(".request strong")) == [room]
  }
}
