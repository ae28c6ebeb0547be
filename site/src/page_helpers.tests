// What the tests of the page share.
import test_tabs { BrowserTab, becomes_true, css, open_blank_tab, open_tab, wait }
import ./book { Book, Dinner }
import ./geometry { Vector }
import ./sounds { Speaker }

pub const evening_key = "one-more-table-leaf/evening"
pub const book_key = "one-more-table-leaf/book"

// With the sound off, a test can stay in the simulated browser, which is much quicker.
pub fn open_house(number: Int) -> BrowserTab {
  tab = open_tab("/?house={number}")
  tab.click("Mute")
  tab
}

// The window has the same size as any other test's, unless it's given one.
pub fn open_on_touch_screen(number: Int, width: Int = 1280, height: Int = 800) -> BrowserTab {
  tab = open_blank_tab()
  tab.add_touch_screen()
  tab.resize(width, height)
  tab.visit("/?house={number}")
  tab
}

// Where a drawing is. Its transform begins "translate(X Y)".
pub fn position(tab: BrowserTab, target: Str) -> Vector {
  transform = tab.attribute(target, "transform") else panic("it has no transform")
  (pair, _) = (transform.strip_prefix("translate(") else "").cut(')')
  point_in(pair)
}

// Which way a drawing faces, by the "rotate(DEGREES)" in its transform.
pub fn facing(tab: BrowserTab, target: Str) -> Vector {
  transform = tab.attribute(target, "transform") else panic("it has no transform")
  rest = transform.cut_text("rotate(").1 else panic("it isn't rotated")
  degrees = rest.cut(')').0.to_float() else panic("it isn't an angle")
  Vector(degrees.to_radians().cos(), degrees.to_radians().sin())
}

pub fn number_in(tab: BrowserTab, target: Str, attribute: Str) -> F64 {
  tab.attribute(target, attribute)?.to_float() else panic("it has no such number")
}

pub fn point_in(pair: Str) -> Vector {
  [x, y] = pair.words().list().filter_map(word => word.to_float()) else panic("it isn't a pair")
  Vector(x, y)
}

// The points of a path, in order. Each command's last two numbers say where it ends.
pub fn points_in(tab: BrowserTab, target: Str) -> List<Vector> {
  path = tab.attribute(target, "d") else panic("it isn't a path")
  commands = path.replace("Z", "").replace("L", "M").replace("A", "M")
  commands.split('M').list()[1..].map(command => {
    numbers = command.words().list()
    point_in(numbers[numbers.size - 2..].join(" "))
  })
}

// The page rounds each point to a millimeter.
pub fn expect_same_points(drawn: [Vector], expected: [Vector]) {
  expect drawn.size == expected.size
  for i, point in drawn { expect point.distance_to(expected[i]) < 0.1 }
}

pub fn player(tab: BrowserTab) -> Vector { position(tab, css(".player")) }
pub fn uncle(tab: BrowserTab) -> Vector { position(tab, css(".uncle")) }

pub fn carry_to_room(tab: BrowserTab) {
  tab.click("Grandma, steer")
  expect becomes_true(60s, () => tab.is_visible("The table is down."))
}

// Grandma steers every trip.
pub fn open_at_dinner(number: Int) -> BrowserTab {
  tab = open_house(number)
  while not tab.is_visible("Dinner is served.") { finish_trips(tab, 1) }
  tab
}

// Grandma steers this many trips, and each time the doorbell or dinner follows.
pub fn finish_trips(tab: BrowserTab, count: Int) {
  tab.set_frame_rate(10)
  for _ in 0..count {
    carry_to_room(tab)
    wait(2s)
  }
}

// The leaves, the seats, the length and the scuffs.
pub fn figures(tab: BrowserTab) -> Text { tab.texts(css(".figures dd")).join(", ") }

pub fn requested(tab: BrowserTab) -> Text { tab.texts(css(".request strong"))[0] }

// This trip's scuffs, its par, and the evening's stars.
pub fn score(tab: BrowserTab) -> Text { tab.texts(css(".score dd")).join(", ") }

// The score's line.
pub fn line(tab: BrowserTab) -> Text { tab.texts(css(".score p"))[0] }

pub fn tip(tab: BrowserTab) -> Text { tab.texts(css(".tip"))[0] }

// Each tap is one push.
pub fn tap_key(tab: BrowserTab, key: Str, times: Int) {
  for _ in 0..times { tab.press(key) }
}

pub fn hold_until_down(tab: BrowserTab, key: Str) {
  tab.set_frame_rate(10)
  tab.key_down(key)
  expect becomes_true(60s, () => tab.is_visible("The table is down."))
  tab.key_up(key)
}

// Grandma steers whatever trips are left.
pub fn dine(tab: BrowserTab) {
  wait(2s)
  while not tab.is_visible("Dinner is served.") { finish_trips(tab, 1) }
}

// What dinner says about the book.
pub fn standing(tab: BrowserTab) -> Text { tab.texts(css(".standing")).join("") }

// The total and then each row of the open book, or else the line that it has in their place.
pub fn book_lines(tab: BrowserTab) -> List<Text> {
  tab.texts(css(".book :is(.total, .blank, tbody tr)")).filter(text => not text.is_empty())
}

pub fn go_to_house(tab: BrowserTab, number: Int) {
  tab.click("Book of houses")
  tab.type("House number", "{number}")
  tab.click("Go")
}

pub fn saved_picture(tab: BrowserTab) -> Text {
  tab.click("Save picture")
  tab.downloads().last()?.text() else panic("nothing was downloaded")
}

// It takes the speaker's place, and notes what's played.
pub data Listener { pitches: List<F64> = [] }

pub Listener is Speaker {
  fn play(edit self, pitch: F64, _seconds: F64, _after: F64) { @pitches.push(pitch) }
}

pub fn let_grandma_begin(tab: BrowserTab) {
  tab.click("Grandma, steer")
  wait(500ms)
  expect line(tab) == "Grandma has helped, so this trip gets no star."
}

// Where the table and both carriers are drawn.
pub fn places(tab: BrowserTab) -> List<Vector> {
  [position(tab, css(".carried")), player(tab), uncle(tab)]
}

// Taps right, and says where that leaves everyone.
pub fn go_right(tab: BrowserTab, taps: Int) -> List<Vector> {
  tap_key(tab, "right", taps)
  places(tab)
}

// A house's stars are its number's remainder by 8, and those add up to 3500.
pub fn open_with_full_book() -> BrowserTab {
  var book = Book()
  for house in reverse 1..=999 {
    _ = book.enter(house, Dinner {
      stars: house % 8,
      trips: 7,
      leaves: 6,
      scuffs: house,
      stamp: "a",
    })
  }

  tab = open_blank_tab()
  tab.store(:local, book_key, book.text())
  tab.visit("/")
  tab
}
