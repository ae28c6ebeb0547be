// The evening that's being played.
import router
import ./builder
import ./evening { Evening }
import ./steering

const house_count = 999
type HouseNumber = Int where 1 <= it <= house_count

// A visitor's first house is one that's known to make a good evening.
const first_house: HouseNumber = 13

pub var evening = evening_at(number_in_address())
pub live home = @evening.home

fn number_in_address() -> HouseNumber {
  number = router.query("house")?.to_int() else return first_house
  HouseNumber.of(number) else first_house
}

fn evening_at(number: HouseNumber) -> Evening {
  Evening.begin(builder.build(number)) else panic("a test checks that every house can be played")
}

// The pace builds up from a shuffle, so that a tap on a key makes a small adjustment.
fn steps_a_second(seconds_walking: F64) -> F64 { min(20.0 + 80.0 * seconds_walking, 60.0) }

task carry {
  run while @evening.stage == :carrying and steering.is_active

  started = await Window.next_frame()
  var last_frame = started, steps_due = 1.0
  loop {
    while steps_due >= 1.0 {
      steps_due -= 1.0
      if steering.direction_from(@evening.table.front) is some(direction) {
        @evening.step(direction)
      }
    }

    // A hidden tab gets no frames, so a long gap counts as a short one.
    now = await Window.next_frame()
    steps_due += min(now - last_frame, 100.0) / 1000.0 * steps_a_second((now - started) / 1000.0)
    last_frame = now
  }
}
