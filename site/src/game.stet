// The evening that's being played. Only this file can change it.
import router
import ./builder { HouseNumber }
import ./commentary
import ./evening { Evening }
import ./keeper
import ./remarks
import ./sounds
import ./walking { Direction }

// A visitor's first house is one that's known to make a good evening.
const first_house: HouseNumber = 21

pub var evening = opened_evening(keeper.house_in_address() else first_house)

// Which of this tab's evenings it is. The book can lead from one straight to another that's in the
// same phase, and this tells them apart.
pub var evening_number = 1

pub live home = @evening.home

// This is the evening that the keeper has resumed, if it has.
fn opened_evening(number: HouseNumber) -> Evening {
  if keeper.opening is :resumed(resumed, _) { resumed } else { evening_at(number) }
}

fn evening_at(number: HouseNumber) -> Evening {
  Evening.begin(builder.build(number)) else panic("a test checks that every house can be played")
}

task name_resumed_house {
  if keeper.opening is :resumed(_, _) { router.replace("?house={@home.number}") }
}

pub fn open(number: HouseNumber) {
  @evening_number += 1
  router.replace("?house={number}")
  @evening = opened_evening(number)
}

pub fn push(direction: Direction, is_grandmas: Bool) {
  // However many scuffs a push leaves, it makes at most one knock and one remark.
  claim sounds.knock.calls.size <= 1 and commentary.remark_on.calls.size <= 1

  before = @evening.table
  scuffs_before = @evening.trip.scuffs.size
  @evening.push(direction, is_grandmas: is_grandmas)
  if @evening.phase == :set_down { keeper.keep(@evening) }
  if @evening.trip.scuffs.size > scuffs_before {
    sounds.knock()
    commentary.remark_on(:scuff)
  } else if remarks.on_crossing(@home, before, @evening.table) is some(occasion) {
    commentary.remark_on(occasion)
  }
}

pub fn back_up() { @evening.back_up() }

pub fn restart_trip() { @evening.restart_trip() }

// `later` is this evening once the doorbell has rung or dinner is served.
pub fn go_on_to(take later: Evening) {
  @evening = later
  keeper.update(@evening)
}
