// A house's number gives everyone the same evening for the same steering, so these evenings are
// written out. A change to the search that alters one of them needs the owner's say.
import crc
import ./evening { Evening }
import ./helpers { dinner_at }
import ./house { Kind }

// A checksum of each trip's way.
fn ways_of(played: Evening) -> List<u32> {
  played.trips().map(trip => crc.crc32(0, trip.request.way.map(direction => u8(direction))))
}

fn rooms_of(played: Evening) -> List<Kind> { played.trips().map(trip => trip.room()) }
fn scuff_counts(played: Evening) -> List<Int> { played.trips().map(trip => trip.scuffs.size) }

test "the first house always has the same rooms, ways and scuffs" {
  set_time_limit(2m)
  played = dinner_at(21)
  expect rooms_of(played)
    == [:dining_room, :parlor, :conservatory, :bathroom, :library, :kitchen, :music_room]
  expect scuff_counts(played) == [0, 1, 4, 5, 3, 7, 20]
  expect ways_of(played)
    == [3415767855, 852609810, 1497469903, 1234757571, 1254608696, 373757981, 36416411]
}

test "a last way that takes the search a long time to find is always the same one" {
  set_time_limit(2m)
  (number, room, way) = each(
    (24, Kind.kitchen, 1827775148),
    (57, Kind.bathroom, 2196778399),
    (59, Kind.conservatory, 2417820492),
  )
  played = dinner_at(number)
  expect played.table.leaves == 6 and played.trip.room() == room and ways_of(played)[6] == way
}

test "house 14 always has the same five trips, and the same two once a second look is needed" {
  set_time_limit(2m)
  played = dinner_at(14)
  expect rooms_of(played)[..5] == [:dining_room, :conservatory, :bathroom, :parlor, :kitchen]
  expect scuff_counts(played)[..5] == [1, 0, 4, 10, 3]
  expect ways_of(played)[..5] == [2872298871, 167776394, 2187906378, 54354913, 2232642116]
  expect ways_of(played)[5..] == [3189171606, 2143266750]
}

test "a second look finds a sixth leaf's way where the first look finds none" {
  set_time_limit(2m)
  (number, last_way) = each(
    (11, 668591562),
    (18, 1702425066),
    (29, 3077490641),
    (31, 3269239456),
    (39, 2763695388),
    (53, 1204465284),
    (416, 3867597072),
  )
  played = dinner_at(number)
  expect played.table.leaves == 6 and ways_of(played)[6] == last_way
}

test "dinner is early if neither look finds a way" {
  set_time_limit(2m)
  played = dinner_at(37)
  expect played.phase == :dining and played.table.leaves == 3
}
