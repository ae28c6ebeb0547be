// Leaving this evening for another, and asking first if that would lose something.
import router
import widgets/dialog
import ./builder { HouseNumber, house_count }
import ./dinner
import ./game
import ./interruptions { interrupt_everyone }
import ./keeper

live are_relatives_waiting = game.evening.newcomers is not none and game.evening.phase != :dining

pub fn play_again() { start_at(game.home.number) }

pub fn move_house() { start_at(house_other_than(game.home.number)) }

fn house_other_than(number: Int) -> HouseNumber {
  claim result != number

  (number + Random.below(house_count - 1)) % house_count + 1
}

fn start_at(number: HouseNumber) {
  leave()
  game.open(number)
}

// This opens the house as its address would, so it resumes an evening that's kept there.
pub fn go_to(number: HouseNumber) {
  leave()
  keeper.open(number)
  game.open(number)
  dinner.write_down_if_resumed()
}

fn leave() {
  interrupt_everyone(:fresh_start)
  dinner.wait_after_serving.stop()
  keeper.forget()
}

pub fn is_sure() -> Bool {
  not @are_relatives_waiting
    or await dialog.confirm(
      "Leave before dinner?",
      detail: "You’ll start again in another house, with a table that has no leaves.",
      accept: "Leave",
      decline: "Stay",
    )
}

// A reload or a closed tab would lose any evening but the kept one.
task have_browser_ask {
  run while @are_relatives_waiting and not keeper.is_kept

  await router.ask_before_leaving("Leave before dinner?")
}
