import test_tabs { becomes_true, css, wait }
import ./helpers { dinner_at }
import ./page_helpers { carry_to_room, open_house, tip }

with test_tabs

test "the evening opens with Grandma asking for the dining room" {
  expect open_house(13).texts(css(".request q"))
    == ["We’ll eat in the dining room, dears. Like civilized people."]
}

test "the tip explains Grandma's dots, and then the dashed line" {
  tab = open_house(13)
  expect tip(tab).starts_with("You’re in red.") and tab.count(css(".elbow-room")) == 0
  tab.click("Show me how")
  expect becomes_true(2s, () => tip(tab).starts_with("The purple dots"))
  tab.click("Grandma, steer")
  expect becomes_true(20s, () => tab.count(css(".elbow-room")) == 1)
  expect tip(tab).starts_with("Nearly!")
  expect becomes_true(20s, () => tab.is_visible("The table is down."))
  expect tab.count(css(".elbow-room")) == 0
}

test "each doorbell names the two who are seated, and second thoughts are only for a room that's been tried" {
  set_time_limit(5m)
  played = dinner_at(1)
  rooms = played.trips().map(trip => trip.room())
  expect 1 < Set.of(rooms).size < rooms.size
  tab = open_house(1)
  tab.set_frame_rate(10)
  for leaves in 1..rooms.size {
    carry_to_room(tab)
    wait(2s)
    (first, second) =
      (played.guests[2 * leaves + 2].relative, played.guests[2 * leaves + 3].relative)
    expect tab.texts(css(".request > p"))[0]
      .starts_with("{first.title} and {second.title} are here")
    expect tab.texts(css(".request strong")) == [rooms[leaves].title]
    expect tab.has_text(css(".request q"), "we had it right before")
      == rooms[..leaves].has(rooms[leaves])
  }
}
