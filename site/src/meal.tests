import test_tabs { BrowserTab, css, open_tab, wait }
import ./geometry { Vector }
import ./helpers { dinner_at }
import ./page_helpers { figures, finish_trips, open_at_dinner, point_in, position, saved_picture }

with test_tabs

// The front end of each line in a swept path, whose lines are written "MX YLX Y".
fn swept_fronts(tab: BrowserTab, trip_number: Int) -> List<Vector> {
  path = tab.attribute(css(":nth-child({trip_number + 1} of .sweep) .swept"), "d") else ""
  path.split('M').list().filter_map(line => some(point_in(try line.cut('L').1)))
}

test "a whole evening ends with a picture of every trip, scuff and diner, which can be saved" {
  set_time_limit(10m)
  tab = open_tab("/?house=4")
  finish_trips(tab, 7)
  expect tab.is_visible("Dinner is served.") and tab.is_visible("Dinner for 16 at 4 Crooked Lane")
  expect tab.count(css("#keepsake .diner")) == 16 and tab.count(css("#keepsake .leaf")) == 6

  played = dinner_at(4)
  expect position(tab, css(".feast")).distance_to(played.table.middle()) < 0.1
  var move_count = 0, scuff_count = 0
  for i, trip in played.trips() {
    expect tab.texts(css(".trips b"))[i] == trip.room().title
    meters = (F64(trip.path.size) / 20.0).to_fixed(1)
    expect tab.texts(css(".trips small"))[i].starts_with("{meters} m, {trip.scuffs.size} scuff")
    fronts = swept_fronts(tab, i)
    expect fronts.size == trip.path.size + 1
    for move, table in trip.path {
      expect fronts[move + 1].distance_to(table.front - table.facing * 37.0) < 0.1
    }

    move_count += trip.path.size
    for scuff in trip.scuffs {
      scuff_count += 1
      expect position(tab, css(":nth-child({scuff_count} of .scuff)")).distance_to(scuff.at) < 0.1
    }
  }

  expect tab.count(css(".scuff")) == scuff_count
  expect tab.texts(css(".caption"))
    == ["6 leaves · {(move_count + 10) / 20} meters walked · {scuff_count} scuffs · 0 of 7 stars"]

  tab.click(css(".trips button:nth-of-type(3)"))
  expect tab.count(css(".sweep[opacity='1']")) == 1
  expect tab.attribute(css(":nth-child(3 of .sweep)"), "opacity") == "1"
  tab.click(css(".trips button:nth-of-type(3)"))
  expect tab.count(css(".sweep[opacity='1']")) == 7

  tab.click("Save picture")
  [file] = tab.downloads() else panic("there should be one download")
  expect file.name == "dinner-at-4-crooked-lane.svg"
  expect file.body.contains("http://www.w3.org/2000/svg") and file.body.contains("Dinner for 16")
  saved = file.text()
  for (class, count) in [("swept", 7), ("scuff", scuff_count), ("diner", 16)] {
    expect saved.split_text("class=\"{class}\"").list().size == count + 1
  }

  wait(2s)
  tab.click("Play again")
  expect tab.is_visible("4 Crooked Lane")
  expect figures(tab) == "0, 4, 1.14 m, 0"
}

test "the list of trips and the picture have every scuff, even where two things were met at once" {
  set_time_limit(5m)
  tab = open_at_dinner(14)
  expect tab.texts(css(".trips b")) == [
    "dining room", "conservatory", "bathroom", "parlor", "kitchen", "dining room", "conservatory",
  ]
  expect tab.texts(css(".trips small"))[2] == "13.3 m, 4 scuffs"
  var drawn = List<Vector>()
  for number in 1..=tab.count(css("#keepsake .scuff")) {
    drawn.push(position(tab, css("#keepsake :nth-child({number} of .scuff)")))
  }

  for (x, y) in [(1078.0, 478.0), (1070.0, 308.0), (701.0, 335.0), (566.0, 344.0)] {
    expect drawn.count(at => at.distance_to(Vector(x, y)) < 10.0) == 1
  }

  expect tab.texts(css(".caption"))[0].ends_with(" {drawn.size} scuffs · 0 of 7 stars")
}

test "a trip that's picked is saved as it's shown, with every scuff, and a reload unpicks it" {
  set_time_limit(5m)
  tab = open_at_dinner(37)
  second = css(".trips button:nth-of-type(2)")
  expect tab.texts(second)[0].starts_with("kitchen 18.4 m, 2 scuffs")
  tab.click(second)
  expect tab.count(css(".sweep[opacity='0.08']")) == 3
  saved = saved_picture(tab)
  sweeps = saved.split_text(`class="sweep"`).list()[1..]
  expect sweeps.map(sweep => sweep.cut('>').0.contains(`opacity="0.08"`))
    == [true, false, true, true]
  expect saved.split_text(`class="scuff"`).list().size == 23 + 1
  tab.reload()
  expect tab.count(css(".sweep[opacity='1']")) == 4
  expect tab.count(css(".trips [aria-pressed='false']")) == 4
}
