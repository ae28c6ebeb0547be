// What follows from a dinner: it goes in the book, and for a moment nobody may leave it.
import ./book { Dinner }
import ./bookkeeper
import ./game
import ./keeper

pub fn serve() {
  write_down(is_just_served: true)
  wait_after_serving()
}

// Dinner's buttons appear where others have just been. Those that lose its picture wait for this,
// so that they don't get a click that was meant for the others.
pub action wait_after_serving() {
  restart if running

  await sleep(2s)
}

// A kept dinner may be from before there was a book, or from when storage was full.
pub fn write_down_if_resumed() {
  if game.evening.phase == :dining { write_down(is_just_served: false) }
}

task look_when_page_opens { write_down_if_resumed() }

fn write_down(is_just_served: Bool) {
  served = Dinner.of(game.evening, keeper.latest_stamp())
  bookkeeper.write_down(game.home.number, served, is_just_served)
}
