// The book of houses as the browser stores it, which every tab shares.
import ./book { Book, Dinner, Standing }
import ./builder { HouseNumber }

const storage_key = "one-more-table-leaf/book"

// How this tab's latest dinner stands in the book.
pub var standing: Standing? = none

// A dinner that has only come back with a kept evening isn't `is_just_served`. It leaves an
// unreadable book alone, or a reload would hide that the book was lost.
pub action write_down(house: HouseNumber, dinner: Dinner, is_just_served: Bool) {
  overlap if running

  @standing = enter(house, dinner, may_begin_anew: is_just_served)
  if @standing is not :new_best(_) { return }

  // Storage has no lock, so a tab that dined at the same instant may have written over this.
  await sleep(1s)
  _ = enter(house, dinner)
}

// Another tab may have written at any time, so the book is read afresh before each change.
fn enter(house: HouseNumber, dinner: Dinner, may_begin_anew: Bool = false) -> Standing {
  found = Book.read(Storage.get(:local, storage_key))
  if found is none and not may_begin_anew { return :unreadable }
  var book = found else Book()
  if book.enter(house, dinner) and not Storage.set(:local, storage_key, book.text()) {
    return :unwritten
  }

  best = book.bests[house]
  if best == dinner { :new_best(best) } else { :not_best(best) }
}
