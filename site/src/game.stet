// The evening that's being played.
import router
import ./background
import ./book { Dinner }
import ./bookkeeper
import ./builder { HouseNumber, house_count }
import ./commentary
import ./evening { Evening }
import ./interruptions { interrupt_everyone }
import ./keeper
import ./remarks
import ./sounds
import ./steering
import ./walking { Direction }

// A visitor's first house is one that's known to make a good evening.
const first_house: HouseNumber = 21

pub var evening = opened_evening(keeper.house_in_address() else first_house)

// Which of this tab's evenings it is. The book can lead from one straight to another that's in the
// same phase, and this tells them apart.
pub var evening_number = 1

pub live home = @evening.home
pub live are_relatives_waiting = @evening.newcomers is not none and @evening.phase != :dining

fn opened_evening(number: HouseNumber) -> Evening {
  if keeper.opening is :resumed(resumed, _) { resumed } else { evening_at(number) }
}

task name_resumed_house {
  if keeper.opening is :resumed(_, _) { router.replace("?house={@home.number}") }
}

// A kept dinner may be from before there was a book, or from when storage was full.
task write_down_resumed_dinner { write_down_dinner(is_just_served: false) }

fn write_down_dinner(is_just_served: Bool = true) {
  if @evening.phase != :dining { return }
  bookkeeper.write_down(@home.number, Dinner.of(@evening, keeper.latest_stamp()), is_just_served)
}

fn evening_at(number: HouseNumber) -> Evening {
  Evening.begin(builder.build(number)) else panic("a test checks that every house can be played")
}

pub fn push(direction: Direction, is_grandmas: Bool) {
  // However many scuffs a push leaves, it makes at most one knock and one remark.
  claim sounds.knock.calls.size <= 1 and commentary.remark_on.calls.size <= 1

  before = @evening.table
  scuffs_before = @evening.trip.scuffs.size
  @evening.push(direction, is_grandmas: is_grandmas)
  if @evening.phase == :set_down { keeper.keep(@evening) }
  if @evening.trip.scuffs.size > scuffs_before {
    sounds.knock()
    commentary.remark_on(:scuff)
  } else if remarks.on_crossing(@home, before, @evening.table) is some(occasion) {
    commentary.remark_on(occasion)
  }
}

pub fn back_up() { @evening.back_up() }

pub fn restart_trip() { @evening.restart_trip() }

fn leave_for(number: HouseNumber) {
  interrupt_everyone(:fresh_start)
  wait_after_dinner.stop()
  keeper.forget()
  @evening_number += 1
  router.replace("?house={number}")
}

fn start_at(number: HouseNumber) {
  leave_for(number)
  @evening = evening_at(number)
}

// This opens the house as its address would, so it resumes an evening that's kept there.
pub fn go_to(number: HouseNumber) {
  leave_for(number)
  keeper.open(number)
  @evening = opened_evening(number)
  write_down_dinner(is_just_served: false)
}

pub fn play_again() { start_at(@home.number) }

pub fn move_house() { start_at(house_other_than(@home.number)) }

fn house_other_than(number: Int) -> HouseNumber {
  claim result != number

  (number + Random.below(house_count - 1)) % house_count + 1
}

// A reload or a closed tab would lose any evening but the kept one.
task ask_before_leaving {
  run while @are_relatives_waiting and not keeper.is_kept

  await router.ask_before_leaving("Leave before dinner?")
}

// The next room is looked for while everyone gets their breath back.
task listen_for_doorbell {
  run while @evening.phase == :set_down
  restart on @evening_number

  interrupt_everyone(:table_down)
  started = Clock.monotonic()
  now = @evening
  later = await background.run(() => after_doorbell(now))
  await sleep(max(Pace.shortest_pause() - (Clock.monotonic() - started), 0s))
  if later.phase == :dining { sounds.dinner_bell() } else { sounds.doorbell() }

  // Whatever was pressed during the pause wasn't meant for the next trip.
  steering.let_go()
  @evening = later
  keeper.update(@evening)
  write_down_dinner()
  if @evening.phase == :dining { wait_after_dinner() }
}

// Dinner's buttons appear where others have just been. Those that lose its picture wait for this,
// so that they don't get a click that was meant for the others.
pub action wait_after_dinner() {
  restart if running

  await sleep(2s)
}

// A search takes no time on a test's clock, so a test puts its own provider here for a long pause.
pub port Pace {
  shortest_pause() -> Duration
}

pub data Brisk {}

pub Brisk is Pace {
  fn shortest_pause(self) -> Duration { 1200ms }
}

fn after_doorbell(take evening: Evening) -> Evening {
  evening.wait_for_doorbell()
  evening
}
