import test_tabs { css, wait }
import ./geometry { Vector }
import ./page_helpers { carry_to_room, figures, open_house, player, position, uncle }

test "every house on the street has a way to its dining room" {
  set_time_limit(10m)
  for number in 1..=builder.house_count { expect evening_at(number).trip.room() == :dining_room }
}

test "the count of scuffs is the number that are on the walls" with test_tabs {
  tab = open_house(13)
  expect figures(tab) == "0, 4, 1.14 m, 0"
  tab.key_down("left")
  wait(600ms)
  expect figures(tab) == "0, 4, 1.14 m, 1"
  carry_to_room(tab)
  wait(3s)
  expect tab.count(css(".scuff")) > 0
  expect figures(tab) == "1, 6, 1.54 m, {tab.count(css(".scuff"))}"
}

test "the wall that stops the player is marked and counted once, and again after a redo"
    with test_tabs {
  set_time_limit(2m)
  tab = open_house(9)
  tab.set_frame_rate(10)
  for _ in 0..2 {
    tab.key_down("right")
    for pushing in [3s, 5s] {
      wait(pushing)
      expect figures(tab) == "0, 4, 1.14 m, 2" and tab.count(css(".scuff")) == 2
    }

    tab.key_up("right")
    expect position(tab, css(":nth-child(1 of .scuff)")).distance_to(Vector(786.0, 703.0)) < 10.0
    expect position(tab, css(":nth-child(2 of .scuff)")).distance_to(Vector(881.0, 739.0)) < 10.0
    tab.click("Redo this trip")
    expect figures(tab) == "0, 4, 1.14 m, 0" and tab.count(css(".scuff")) == 0
  }
}

test "every scuff is drawn over the table and its carriers, so they can't hide it" with test_tabs {
  tab = open_house(9)
  tab.key_down("right")
  wait(3s)
  expect tab.count(css(".scuff")) == 2
  for drawing in [".carried", ".player", ".uncle"] {
    expect tab.count(css("{drawing} ~ .scuff")) == 2
  }
}
