import test_tabs { css, open_tab, wait }
import ./family { Party }
import ./geometry { Vector }
import ./page_helpers {
  carry_to_room, figures, finish_trips, open_house, player, position, requested, uncle,
}

test "every house on the street has a way to its dining room" {
  set_time_limit(10m)
  for number in 1..=house_count { expect evening_at(number).request.room.kind == :dining_room }
}

test "each doorbell adds a leaf and two places, and names another room" with test_tabs {
  set_time_limit(3m)
  tab = open_house(13)
  tab.set_frame_rate(10)
  plan = builder.build(13)
  var last_room = ""
  for leaves, meters in ["1.14 m", "1.54 m", "1.94 m"] {
    expect figures(tab).starts_with("{leaves}, {4 + 2 * leaves}, {meters}, ")
    expect tab.count(css(".seating [role=listitem]")) == 4 + 2 * leaves
    expect tab.count(css(".carried .leaf")) == leaves
    expect player(tab).distance_to(uncle(tab)).is_near(146.0 + 40.0 * F64(leaves), 0.2)
    room = requested(tab)
    expect room != last_room
    expect plan.kind_at(position(tab, css(".signpost")))?.title == room
    carry_to_room(tab)
    expect plan.kind_at(player(tab))?.title == room and plan.kind_at(uncle(tab))?.title == room
    last_room = room
    wait(3s)
  }
}

test "the two who are announced sit on either side of the new leaf" with test_tabs {
  tab = open_house(13)
  carry_to_room(tab)
  wait(3s)
  party = Party.all.first_where(each => tab.has_text(css(".request"), each.first.title))
    else panic("nobody is announced")
  expect position(tab, css(".place-{party.first.name}")) == Vector(20.0, -62.0)
  expect position(tab, css(".place-{party.second.name}")) == Vector(20.0, 62.0)
}

test "the count of scuffs is the number that are on the walls" with test_tabs {
  tab = open_house(13)
  expect figures(tab) == "0, 4, 1.14 m, 0"
  tab.key_down("left")
  wait(600ms)
  expect figures(tab) == "0, 4, 1.14 m, 1"
  carry_to_room(tab)
  wait(3s)
  expect tab.count(css(".scuff")) > 0
  expect figures(tab) == "1, 6, 1.54 m, {tab.count(css(".scuff"))}"
}

test "the wall that stops the player is marked and counted once, and again after a redo"
    with test_tabs {
  set_time_limit(2m)
  tab = open_house(9)
  tab.set_frame_rate(10)
  for _ in 0..2 {
    tab.key_down("right")
    for pushing in [3s, 5s] {
      wait(pushing)
      expect figures(tab) == "0, 4, 1.14 m, 2" and tab.count(css(".scuff")) == 2
    }

    tab.key_up("right")
    expect position(tab, css(":nth-child(1 of .scuff)")).distance_to(Vector(786.0, 703.0)) < 10.0
    expect position(tab, css(":nth-child(2 of .scuff)")).distance_to(Vector(881.0, 739.0)) < 10.0
    tab.click("Redo this trip")
    expect figures(tab) == "0, 4, 1.14 m, 0" and tab.count(css(".scuff")) == 0
  }
}

test "every scuff is drawn over the table and its carriers, so they can't hide it" with test_tabs {
  tab = open_house(9)
  tab.key_down("right")
  wait(3s)
  expect tab.count(css(".scuff")) == 2
  for drawing in [".carried", ".player", ".uncle"] {
    expect tab.count(css("{drawing} ~ .scuff")) == 2
  }
}

test "a way that only the second look finds rings the doorbell, and Grandma can steer it"
    with test_tabs {
  set_time_limit(5m)
  (number, rooms, shown) = each(
    (14, "dining room, conservatory, bathroom, parlor, kitchen", "5, 14, 3.14 m, 18"),
    (416, "dining room, conservatory, kitchen", "3, 10, 2.34 m, 20"),
  )
  tab = open_house(number)
  for room in rooms.split_text(", ") {
    expect requested(tab) == room
    finish_trips(tab, 1)
  }

  expect tab.is_visible("Ding dong!") and figures(tab) == shown
  next_room = requested(tab)
  carry_to_room(tab)
  expect builder.build(number).kind_at(player(tab))?.title == next_room
}
