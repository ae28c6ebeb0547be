// The wait after dinner is served. bookkeeper.tests has its place in the book.
import test_tabs { BrowserTab, css, wait }
import ./page_helpers { carry_to_room, finish_trips, go_to_house, open_house }

with test_tabs

const ways_out: List<Text> = ["Play again", "Another house"]

// This returns within 10 ms of its being served.
fn wait_for_dinner(tab: BrowserTab) {
  while not tab.is_visible("Dinner is served.") { wait(10ms) }
}

test "one click too many on Grandma's button doesn't throw the dinner away" {
  set_time_limit(10m)
  tab = open_house(21)
  finish_trips(tab, 6)
  carry_to_room(tab)
  (button, page) = (tab.bounding_box("Grandma, steer"), tab.bounding_box(css(".game")))
  wait_for_dinner(tab)
  wait(500ms)
  (x, y) = (button.x + button.width / 2.0, button.y + button.height / 2.0)
  tab.point_at(css(".game"), x - page.x, y - page.y)
  tab.pointer_down()
  tab.pointer_up()
  expect tab.texts(css(".caption")) == ["6 leaves · 118 meters walked · 40 scuffs · 0 of 7 stars"]
  expect ways_out.all(label => tab.is_disabled(label)) and tab.is_enabled("Save picture")
  wait(2s)
  expect ways_out.all(label => tab.is_enabled(label))

  tab.reload()
  expect ways_out.all(label => tab.is_enabled(label))
  tab.click("Another house")
  expect tab.is_visible("Just the four of us.") and not tab.is_visible("21 Crooked Lane")
}

type Arrival = by_steering | after_reload | second_time

// Dinner in this house comes after four trips.
fn open_as_dinner_is_served(arrival: Arrival) -> BrowserTab {
  tab = open_house(37)
  if arrival == :second_time {
    finish_trips(tab, 4)
    wait(2s)
    tab.click("Play again")
  }

  finish_trips(tab, 3)
  carry_to_room(tab)
  if arrival == :after_reload { tab.reload() }
  wait_for_dinner(tab)
  tab
}

test "however dinner comes, no button loses its picture for two seconds, and only two have to wait" {
  set_time_limit(5m)
  tab = open_as_dinner_is_served(each(Arrival.all))
  caption = tab.texts(css(".caption"))

  // Saving would move the test to Chromium, which is much slower.
  labels = tab.texts(css(".panel button")).filter(label => label != "Save picture")
  for pause in [0ms, 1950ms] {
    wait(pause)
    for label in labels {
      button = css(".panel button", text: label)
      if tab.is_enabled(button) { tab.click(button) }
      expect tab.texts(css(".caption")) == caption
    }

    expect tab.texts(css("button:disabled")) == ways_out
  }

  wait(50ms)
  expect tab.count(css("button:disabled")) == 0
}

test "a dinner that comes back already served has no wait, even straight after one that had" {
  set_time_limit(10m)
  (tab, other) = (open_house(37), open_house(37))
  finish_trips(tab, 3)
  finish_trips(other, 3)

  // The other tab's table is set down just after this one's, so its evening is the kept one.
  tab.click("Grandma, steer")
  wait(300ms)
  carry_to_room(other)
  wait_for_dinner(other)
  expect ways_out.all(label => tab.is_disabled(label))
  if each(true, false) { tab.reload() } else { go_to_house(tab, 37) }
  expect tab.is_visible("Your last evening was resumed.")
  expect ways_out.all(label => tab.is_enabled(label))
}
