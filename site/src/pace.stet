// How fast the table is carried, whoever steers.
import ./game
import ./walking { Direction }

// The pace builds up from a shuffle, so that a tap on a key makes a small adjustment.
fn pushes_a_second(seconds_walking: F64) -> F64 { min(20.0 + 80.0 * seconds_walking, 60.0) }

// Pushes at a walking pace until the table is set down. `next` says which way each one goes.
pub fn walk(next: fn() -> Direction?, is_grandmas: Bool = false) {
  // A tap may be over before the next frame, so the first push doesn't wait for one.
  var pushes_due = 1.0, seconds_walking = 0.0
  var last_frame: F64? = none
  while game.evening.phase == :carrying {
    if pushes_due >= 1.0 {
      pushes_due -= 1.0
      if next() is some(direction) { game.push(direction, is_grandmas) }
    } else {
      // A hidden tab gets no frames, so a long gap counts as a short one.
      now = await Window.next_frame()
      seconds = min(now - (last_frame else now), 100.0) / 1000.0
      seconds_walking += seconds
      pushes_due += seconds * pushes_a_second(seconds_walking)
      last_frame = now
    }
  }
}
