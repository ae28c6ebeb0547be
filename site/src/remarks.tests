import test_tabs { becomes_true, css, wait }
import ./builder
import ./geometry { Vector }
import ./page_helpers { carry_to_room, open_house, position, tap_key, uncle }

fn with_uncle_at(x: F64, y: F64, facing: Vector) -> Table {
  Table { front: Vector(x, y) + facing * 130.0, facing }
}

// In this house the hall has a closet to the north of (260, 570), and the dining room to the south.
test "he remarks on backing into a closet or a room, but not on following you in" {
  home = builder.build(13)
  (north, south) = (Vector(0.0, -1.0), Vector(0.0, 1.0))
  in_hall = with_uncle_at(260.0, 570.0, south)
  in_closet = with_uncle_at(260.0, 450.0, south)
  expect on_crossing(home, in_hall, in_closet) == :closet
  expect on_crossing(home, in_closet, in_closet) is none
  expect on_crossing(home, in_hall, with_uncle_at(260.0, 670.0, north)) == :going_first
  expect on_crossing(home, in_hall, with_uncle_at(260.0, 670.0, south)) is none
}

test "he remarks on a scuff, and then lets it go" with test_tabs {
  tab = open_house(13)
  tab.key_down("left")
  wait(600ms)
  tab.key_up("left")
  expect tab.texts(css(".bubble")) == ["Mind the paint!"]
  expect position(tab, css(".bubble > g")).distance_to(uncle(tab)) < 83.0
  wait(3s)
  expect tab.count(css(".bubble")) == 0
}

test "he speaks up as soon as he's backed into a closet" with test_tabs {
  set_time_limit(2m)
  tab = open_house(8)
  home = builder.build(8)
  carry_to_room(tab)
  wait(3s)
  tab.click("Grandma, steer")
  expect becomes_true(5s, () => home.kind_at(uncle(tab)) == :closet)
  expect tab.texts(css(".bubble")) == ["I’m in the coats."]
}

test "he doesn't go on about a scuff once you're in another house" with test_tabs {
  tab = open_house(13)
  tab.key_down("left")
  wait(600ms)
  tab.key_up("left")
  tab.click("Another house")
  expect tab.texts(css(".bubble")) == ["This is you. Drag to lead!"]
}

test "backing up and a redo hush him, the book doesn't, and he goes on to his next line"
    with test_tabs {
  set_time_limit(2m)
  tab = open_house(14)
  tap_key(tab, "right", 70)
  expect tab.count(css(".scuff")) == 1 and tab.texts(css(".bubble")) == ["Mind the paint!"]
  tab.click("Book of houses")
  tab.click("Close")
  expect tab.texts(css(".bubble")) == ["Mind the paint!"]
  tab.press("backspace")
  expect tab.count(css(".scuff")) == 0 and tab.count(css(".bubble")) == 0
  tap_key(tab, "right", 20)
  expect tab.texts(css(".bubble")) == ["That’ll buff out."]
  tab.click("Redo this trip")
  tap_key(tab, "right", 70)
  expect tab.texts(css(".bubble")) == ["Oof."]
}
