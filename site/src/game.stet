// The evening that's being played.
import router
import ./background
import ./book { Dinner }
import ./bookkeeper
import ./builder { HouseNumber, house_count }
import ./commentary
import ./evening { Evening }
import ./keeper
import ./memory { Memory, Way }
import ./remarks
import ./route
import ./sounds
import ./steering
import ./walking { Direction }
import ./words { Advice }

// A visitor's first house is one that's known to make a good evening.
const first_house: HouseNumber = 21

pub var advice = Advice.unasked
var shown_ways = Memory()
pub var evening = opened_evening(keeper.house_in_address() else first_house)

// Which of this tab's evenings it is. The book can lead from one straight to another that's in the
// same phase, and this tells them apart.
pub var evening_number = 1

pub live home = @evening.home
pub live are_relatives_waiting = @evening.newcomers is not none and @evening.phase != :dining

// Grandma is only said to be thinking while she really is.
tested claim if @advice == :thinking { ask_grandma.running }

tested claim if @advice == :stumped { not @shown_ways.knows(@evening.table) }

tested claim if bookkeeper.is_open { not steering.is_active and not ask_grandma.running }

fn opened_evening(number: HouseNumber) -> Evening {
  if keeper.opening is :resumed(resumed, _) { resumed } else { evening_at(number) }
}

task name_resumed_house {
  if keeper.opening is :resumed(_, _) { router.replace("?house={@home.number}") }
}

// A kept dinner may be from before there was a book, or from when storage was full.
task write_down_resumed_dinner { write_down_dinner(is_just_served: false) }

fn write_down_dinner(is_just_served: Bool = true) {
  if @evening.phase != :dining { return }
  bookkeeper.write_down(@home.number, Dinner.of(@evening, keeper.latest_stamp()), is_just_served)
}

fn evening_at(number: HouseNumber) -> Evening {
  Evening.begin(builder.build(number)) else panic("a test checks that every house can be played")
}

fn push(direction: Direction, is_grandmas: Bool) {
  // However many scuffs a push leaves, it makes at most one knock and one remark.
  claim sounds.knock.calls.size <= 1 and commentary.remark_on.calls.size <= 1

  before = @evening.table
  scuffs_before = @evening.trip.scuffs.size
  @evening.push(direction, is_grandmas: is_grandmas)
  if @evening.phase == :set_down { keeper.keep(@evening) }
  if @evening.trip.scuffs.size > scuffs_before {
    sounds.knock()
    commentary.remark_on(:scuff)
  } else if remarks.on_crossing(@home, before, @evening.table) is some(occasion) {
    commentary.remark_on(occasion)
  }
}

// The pace builds up from a shuffle, so that a tap on a key makes a small adjustment.
fn pushes_a_second(seconds_walking: F64) -> F64 { min(20.0 + 80.0 * seconds_walking, 60.0) }

// Pushes at a walking pace until the table is set down. `next` says which way each one goes.
fn walk(next: fn() -> Direction?, is_grandmas: Bool = false) {
  // A tap may be over before the next frame, so the first push doesn't wait for one.
  var pushes_due = 1.0, seconds_walking = 0.0
  var last_frame: F64? = none
  while @evening.phase == :carrying {
    if pushes_due >= 1.0 {
      pushes_due -= 1.0
      if next() is some(direction) { push(direction, is_grandmas) }
    } else {
      // A hidden tab gets no frames, so a long gap counts as a short one.
      now = await Window.next_frame()
      seconds = min(now - (last_frame else now), 100.0) / 1000.0
      seconds_walking += seconds
      pushes_due += seconds * pushes_a_second(seconds_walking)
      last_frame = now
    }
  }
}

task carry {
  run while steering.is_active

  take_over_from_grandma()
  await walk(() => steering.direction_from(@evening.table.front))
}

// What she has drawn stays on the floor.
fn take_over_from_grandma() {
  ask_grandma.stop()
  if @advice is not :shown(_) { @advice = :unasked }
}

// Grandma draws a way to the room, and if she's `to_steer` she takes the table along it too.
pub action ask_grandma(to_steer: Bool = false) {
  restart if running

  // None of her pushes passes for the player's.
  claim before Evening.push(_, _, is_grandmas) { is_grandmas }

  steering.let_go()
  now = @evening
  var found = @shown_ways.way_from(now.table, now.request)
  if found is none {
    @advice = :thinking
    found = await background.run(() => now.way_from_here())
  }

  pushes = found else {
    @advice = :stumped
    return
  }

  tables = route.tables_along(now.home, now.table, pushes)
  @shown_ways.add(Way { pushes, tables })
  @advice = :shown(tables)
  if to_steer {
    var pushes_left = pushes.reversed()
    await walk(() => pushes_left.pop(), is_grandmas: true)
  }
}

// A trip is over or begins again, so Grandma forgets its ways.
fn stand_still() {
  steering.let_go()
  ask_grandma.stop()
  @advice = :unasked
  @shown_ways = Memory()
}

// Nobody steers while the book is open, though what Grandma has drawn stays on the floor.
pub fn open_book() {
  steering.let_go()
  ask_grandma.stop()
  if @advice == :thinking { @advice = :unasked }
  bookkeeper.open()
}

pub fn back_up() {
  if not @evening.can_back_up() { return }
  steering.let_go()
  take_over_from_grandma()
  commentary.hush()
  @evening.back_up()
}

pub fn restart_trip() {
  stand_still()
  commentary.hush()
  @evening.restart_trip()
}

fn leave_for(number: HouseNumber) {
  stand_still()
  commentary.hush()
  wait_after_dinner.stop()
  keeper.forget()
  @evening_number += 1
  router.replace("?house={number}")
}

fn start_at(number: HouseNumber) {
  leave_for(number)
  @evening = evening_at(number)
}

// This opens the house as its address would, so it resumes an evening that's kept there.
pub fn go_to(number: HouseNumber) {
  leave_for(number)
  keeper.open(number)
  @evening = opened_evening(number)
  write_down_dinner(is_just_served: false)
}

pub fn play_again() { start_at(@home.number) }

pub fn move_house() { start_at(house_other_than(@home.number)) }

fn house_other_than(number: Int) -> HouseNumber {
  claim result != number

  (number + Random.below(house_count - 1)) % house_count + 1
}

// A reload or a closed tab would lose any evening but the kept one.
task ask_before_leaving {
  run while @are_relatives_waiting and not keeper.is_kept

  await router.ask_before_leaving("Leave before dinner?")
}

// The next room is looked for while everyone gets their breath back.
task listen_for_doorbell {
  run while @evening.phase == :set_down
  restart on @evening_number

  stand_still()
  started = Clock.monotonic()
  now = @evening
  later = await background.run(() => after_doorbell(now))
  await sleep(max(Pace.shortest_pause() - (Clock.monotonic() - started), 0s))
  if later.phase == :dining { sounds.dinner_bell() } else { sounds.doorbell() }

  // Whatever was pressed during the pause wasn't meant for the next trip.
  steering.let_go()
  @evening = later
  keeper.update(@evening)
  write_down_dinner()
  if @evening.phase == :dining { wait_after_dinner() }
}

// Dinner's buttons appear where others have just been. Those that lose its picture wait for this,
// so that they don't get a click that was meant for the others.
pub action wait_after_dinner() {
  restart if running

  await sleep(2s)
}

// A search takes no time on a test's clock, so a test puts its own provider here for a long pause.
pub port Pace {
  shortest_pause() -> Duration
}

pub data Brisk {}

pub Brisk is Pace {
  fn shortest_pause(self) -> Duration { 1200ms }
}

fn after_doorbell(take evening: Evening) -> Evening {
  evening.wait_for_doorbell()
  evening
}
