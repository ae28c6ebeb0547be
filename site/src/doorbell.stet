// The pause once the table is down, which ends with the doorbell or with dinner.
import ./background
import ./dinner
import ./evening { Evening }
import ./game
import ./interruptions { interrupt_everyone }
import ./sounds
import ./steering

// The next room is looked for while everyone gets their breath back.
task listen {
  run while game.evening.phase == :set_down
  restart on game.evening_number

  interrupt_everyone(:table_down)
  started = Clock.monotonic()
  now = game.evening
  later = await background.run(() => after_doorbell(now))
  await sleep(max(Timing.shortest_pause() - (Clock.monotonic() - started), 0s))
  if later.phase == :dining { sounds.dinner_bell() } else { sounds.doorbell() }

  // Whatever was pressed during the pause wasn't meant for the next trip.
  steering.let_go()
  game.go_on_to(later)
  if game.evening.phase == :dining { dinner.serve() }
}

fn after_doorbell(take evening: Evening) -> Evening {
  evening.wait_for_doorbell()
  evening
}

// A search takes no time on a test's clock, so a test puts its own provider here for a long pause.
pub port Timing {
  shortest_pause() -> Duration
}

pub data Brisk {}

pub Brisk is Timing {
  fn shortest_pause(self) -> Duration { 1200ms }
}
