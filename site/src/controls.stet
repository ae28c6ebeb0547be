// What the player can do in the course of a trip, besides asking Grandma and leaving.
import ./bookkeeper
import ./game
import ./grandma
import ./interruptions { interrupt_everyone, interrupt_family }
import ./pace
import ./steering

// Nobody steers while the book is open.
tested claim if bookkeeper.is_open { not steering.is_active and not grandma.ask.running }

task carry {
  run while steering.is_active

  interrupt_family(:player_steers)
  await pace.walk(() => steering.direction_from(game.evening.table.front))
}

pub fn open_book() {
  interrupt_everyone(:book_opens)
  bookkeeper.open()
}

pub fn back_up() {
  if not game.evening.can_back_up() { return }
  interrupt_everyone(:backing_up)
  game.back_up()
}

pub fn redo_trip() {
  interrupt_everyone(:fresh_start)
  game.restart_trip()
}
