// A house's number gives everyone the same evening for the same steering, so these evenings are
// written out. A change to the search that alters one of them needs the owner's say.
import crc
import ./builder
import ./evening { Evening }
import ./house { Kind }

// The evening that Grandma's steering gives, and a checksum of each request's way.
fn steered_by_grandma(number: Int) -> (Evening, List<u32>) {
  var played = Evening.begin(builder.build(number)) else panic("no room can be reached")
  var ways = List<u32>()
  while played.stage == :carrying {
    ways.push(crc.crc32(0, played.request.way.map(direction => u8(direction))))
    for direction in copy played.request.way { played.step(direction) }
    played.wait_for_doorbell()
  }

  (played, ways)
}

fn rooms_of(played: Evening) -> List<Kind> { played.trips().map(trip => trip.to) }
fn scuff_counts(played: Evening) -> List<Int> { played.trips().map(trip => trip.scuffs.size) }

test "the first house always has the same rooms, ways and scuffs" {
  set_time_limit(2m)
  (played, ways) = steered_by_grandma(21)
  expect rooms_of(played)
    == [:dining_room, :parlor, :conservatory, :bathroom, :library, :kitchen, :music_room]
  expect scuff_counts(played) == [0, 1, 4, 5, 3, 7, 20]
  expect ways == [3415767855, 852609810, 1497469903, 1234757571, 1254608696, 373757981, 36416411]
}

test "a last way that takes the search a long time to find is always the same one" {
  set_time_limit(2m)
  (number, room, way) = each(
    (24, Kind.kitchen, 1827775148),
    (57, Kind.bathroom, 2196778399),
    (59, Kind.conservatory, 2417820492),
  )
  (played, ways) = steered_by_grandma(number)
  expect played.table.leaves == 6 and played.request.room.kind == room and ways[6] == way
}
