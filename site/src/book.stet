// The book of houses, which has each house's best dinner, and the text that it's stored as.
import fields
import json { Json }
import ./builder { HouseNumber }
import ./dining_table { Leaves }
import ./evening { Evening }

// The stamp tells a dinner that has come back after a reload from another that ties with it.
pub data Dinner { stars: Size, trips: Size, leaves: Leaves, scuffs: Size, stamp: Text }
  where stars <= trips and trips == leaves + 1

pub Dinner is Json
pub Dinner is fields.Fields

pub fn Dinner.of(evening: Evening, stamp: Str) -> Dinner {
  Dinner {
    stars: evening.stars(),
    trips: evening.trips().size,
    leaves: evening.table.leaves,
    scuffs: evening.scuffs().size,
    stamp,
  }
}

fn Dinner.beats(self, other: Dinner) -> Bool {
  (@stars, @leaves, -@scuffs) > (other.stars, other.leaves, -other.scuffs)
}

// What became of a dinner that was to go in the book.
pub type Standing = new_best(Dinner) | not_best(best: Dinner) | unwritten | unreadable

pub type Book { pub readonly bests: Map<HouseNumber, Dinner> }
Book is Json { is_saved = true }

pub fn Book.new() -> Book { Book { bests: Map() } }

// With nothing stored, the book is empty. This is none if the text is unreadable.
pub fn Book.read(text: Str?) -> Book? { json.try_decode<Book>(text else return Book()) }

pub fn Book.text(self) -> Text {
  claim Book.read(result) == self

  json.encode(self)
}

// Returns whether the dinner has become its house's best.
pub fn Book.enter(edit self, house: HouseNumber, dinner: Dinner) -> Bool {
  claim result == if (old @bests).get(house) is some(best) { is_worse(best, dinner) } else { true }
  claim if result { @bests.get(house) == dinner } else { identical(self, old self) }
  claim @loses_nothing_of(old self, house)

  if @bests.get(house) is some(best) and not dinner.beats(best) { return false }
  @bests[house] = dinner
  true
}

// Best means most stars, then most leaves, then fewest scuffs.
spec fn is_worse(a: Dinner, b: Dinner) -> Bool {
  if a.stars != b.stars { return a.stars < b.stars }
  if a.leaves != b.leaves { return a.leaves < b.leaves }
  a.scuffs > b.scuffs
}

// This house's best is no worse than it was, and every other house's is just the same.
pub spec fn Book.loses_nothing_of(self, earlier: Book, house: HouseNumber) -> Bool {
  (if earlier.bests.get(house) is some(was) {
    @bests.get(house) is some(now) and not is_worse(now, was)
  })
    and every other: HouseNumber {
      other == house or @bests.get(other) == earlier.bests.get(other)
    }
}

pub data Entry { house: HouseNumber, best: Dinner }
pub Entry is fields.Fields

pub fn Book.entries(self) -> List<Entry> {
  claim result.size == @bests.size
  claim every entry in result { @bests.get(entry.house) == entry.best }
  claim every i in 1..result.size { result[i - 1].house < result[i].house }

  @bests.map((house, best) => Entry { house, best }).sorted_by(entry => entry.house)
}

pub fn Book.stars(self) -> Int { @bests.values().sum(best => best.stars) }
