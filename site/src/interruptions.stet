// Everything that interrupts the carrying, and what it puts a stop to.
import ./commentary
import ./grandma
import ./steering

// Each of these stops Grandma thinking or steering. The columns say whether it also cuts Otto
// short, ends her saying that she can't see a way, and makes her forget her ways. A fresh start is
// a redo or another evening.
pub table Interruption | hushes: Bool | unstumps: Bool | forgets_ways: Bool {
  player_steers        | false        | true           | false
  book_opens           | false        | false          | false
  backing_up           | true         | true           | false
  table_down           | false        | true           | true
  fresh_start          | true         | true           | true
}

// The player stops too, and steering waits for a new press.
pub fn interrupt_everyone(cause: Interruption) {
  steering.let_go()
  interrupt_family(cause)
}

pub fn interrupt_family(cause: Interruption) {
  grandma.stop()
  if cause.hushes { commentary.hush() }
  if cause.unstumps { grandma.unstump() }
  if cause.forgets_ways { grandma.forget_ways() }
}
