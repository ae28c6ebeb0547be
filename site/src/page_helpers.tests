import test_tabs { BrowserTab, becomes_true, css, open_tab }
import ./geometry { Vector }

// With the sound off, a test can stay in the simulated browser, which is much quicker.
pub fn open_house(number: Int) -> BrowserTab {
  tab = open_tab("/?house={number}")
  tab.click("Mute")
  tab
}

// Where a drawing is. Its transform begins "translate(X Y)".
pub fn position(tab: BrowserTab, target: Str) -> Vector {
  transform = tab.attribute(target, "transform") else panic("it has no transform")
  (pair, _) = (transform.strip_prefix("translate(") else "").cut(')')
  point_in(pair)
}

pub fn point_in(pair: Str) -> Vector {
  [x, y] = pair.words().list().filter_map(word => word.to_float()) else panic("it isn't a pair")
  Vector(x, y)
}

pub fn player(tab: BrowserTab) -> Vector { position(tab, css(".player")) }
pub fn uncle(tab: BrowserTab) -> Vector { position(tab, css(".uncle")) }

pub fn carry_to_room(tab: BrowserTab) {
  tab.click("Grandma, steer")
  expect becomes_true(60s, () => tab.is_visible("The table is down."))
}
