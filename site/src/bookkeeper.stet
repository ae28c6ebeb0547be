// The book of houses as the browser stores it, which every tab shares.
import ./book { Book, Dinner, Standing }
import ./builder { HouseNumber }

const storage_key = "one-more-table-leaf/book"

// How this tab's latest dinner stands in the book.
pub var standing: Standing? = none

pub var is_open = false

// What's stored, for as long as the book is open. This is none if it's unreadable.
pub var book: Book? = none

pub fn open() {
  @is_open = true
  look_again()
}

pub fn close() { @is_open = false }

// A tab that's asleep doesn't hear the others, so it looks when it comes back too.
task watch_other_tabs {
  run while @is_open

  loop {
    await Window.wait_for(["storage", "visibilitychange", "pageshow"])
    look_again()
  }
}

fn look_again() { @book = stored_book() }

fn stored_book() -> Book? { Book.read(Storage.get(:local, storage_key)) }

// A dinner that has only come back with a kept evening isn't `is_just_served`. It leaves an
// unreadable book alone, or a reload would hide that the book was lost.
pub action write_down(house: HouseNumber, dinner: Dinner, is_just_served: Bool) {
  overlap if running

  @standing = enter(house, dinner, may_begin_anew: is_just_served)
  if @standing is not :new_best(_) { return }

  // Storage has no lock, so a tab that dined at the same instant may have written over this.
  await sleep(1s)
  _ = enter(house, dinner)
}

// Another tab may have written at any time, so the book is read afresh before each change.
fn enter(house: HouseNumber, dinner: Dinner, may_begin_anew: Bool = false) -> Standing {
  // What's written can be read, and loses nothing of a readable book that was just read.
  claim before Storage.set(_, key, text) {
    key == storage_key
      and Book.read(text) is some(written)
      and written.bests.get(house) == dinner
      and last Storage.get(_, key) returned stored
      and if Book.read(stored) is some(earlier) { written.loses_nothing_of(earlier, house) }
  }

  found = stored_book()
  if found is none and not may_begin_anew { return :unreadable }
  var latest = found else Book()
  if latest.enter(house, dinner) {
    if not Storage.set(:local, storage_key, latest.text()) { return :unwritten }
    @book = latest
  }

  best = latest.bests[house]
  if best == dinner { :new_best(best) } else { :not_best(best) }
}
