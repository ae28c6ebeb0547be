import test_tabs { BrowserTab, becomes_true, css, open_tab, wait }
import ./geometry { Vector }

// With the sound off, a test can stay in the simulated browser, which is much quicker.
pub fn open_house(number: Int) -> BrowserTab {
  tab = open_tab("/?house={number}")
  tab.click("Mute")
  tab
}

// Where a drawing is. Its transform begins "translate(X Y)".
pub fn position(tab: BrowserTab, target: Str) -> Vector {
  transform = tab.attribute(target, "transform") else panic("it has no transform")
  (pair, _) = (transform.strip_prefix("translate(") else "").cut(')')
  point_in(pair)
}

// Which way a drawing faces, by the "rotate(DEGREES)" in its transform.
pub fn facing(tab: BrowserTab, target: Str) -> Vector {
  transform = tab.attribute(target, "transform") else panic("it has no transform")
  rest = transform.cut_text("rotate(").1 else panic("it isn't rotated")
  degrees = rest.cut(')').0.to_float() else panic("it isn't an angle")
  Vector(degrees.to_radians().cos(), degrees.to_radians().sin())
}

pub fn number_in(tab: BrowserTab, target: Str, attribute: Str) -> F64 {
  tab.attribute(target, attribute)?.to_float() else panic("it has no such number")
}

pub fn point_in(pair: Str) -> Vector {
  [x, y] = pair.words().list().filter_map(word => word.to_float()) else panic("it isn't a pair")
  Vector(x, y)
}

pub fn player(tab: BrowserTab) -> Vector { position(tab, css(".player")) }
pub fn uncle(tab: BrowserTab) -> Vector { position(tab, css(".uncle")) }

pub fn carry_to_room(tab: BrowserTab) {
  tab.click("Grandma, steer")
  expect becomes_true(60s, () => tab.is_visible("The table is down."))
}

// Grandma steers every trip.
pub fn open_at_dinner(number: Int) -> BrowserTab {
  tab = open_house(number)
  tab.set_frame_rate(10)
  while not tab.is_visible("Dinner is served.") {
    carry_to_room(tab)
    wait(2s)
  }

  tab
}
