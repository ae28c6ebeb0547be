// What's beside the house while the table is being carried.
import icons { Icon }
import ./game

pub view Help() {
  live is_down = game.evening.stage != :carrying

  <p class="note" id="tip">{tip()}</p>
  <div class="buttons">
    <button disabled={@is_down} on.click={game.ask_grandma()}>
      <Icon name={icons.route}/>"Show me how"
    </button>
    <button disabled={@is_down} on.click={game.ask_grandma(to_steer: true)}>
      <Icon name={icons.play}/>"Grandma, steer"
    </button>
    <button disabled={@is_down} on.click={game.restart_trip()}>
      <Icon name={icons.undo_2}/>"Redo this trip"
    </button>
  </div>
}

fn tip() -> Str {
  if game.evening.is_nearly_there() {
    return "Nearly! The chairs need room too. Get the dashed line inside the room, and clear of the furniture."
  }

  match game.advice {
    :unasked => "You’re in red. Drag to lead the table, or use the arrow keys. Uncle Otto follows, so swing wide, or back him into a closet."
    :thinking => "Grandma is sizing it up…"
    :stumped => "Grandma can’t see a way from here. She knows one from where you set off, if you redo this trip."
    :shown(_) => "The purple dots are Grandma’s way for your end of the table. You can steer for yourself at any time."
  }
}
