// What's beside the house while the table is being carried.
import icons { Icon }
import ./controls
import ./drawing/people { Face }
import ./drawing/seating { SeatingChart }
import ./family { Relative }
import ./game
import ./grandma
import ./leaving
import ./words

pub view Announcement() {
  live room = game.evening.trip.room()
  live was_tried = game.evening.earlier_trips.any(trip => trip.room() == @room)
  live reason = if @was_tried { words.second_thoughts } else { words.reason_for(@room) }

  <section class="request paper" role="status">
    if game.evening.phase == :set_down {
      <h2>"The table is down."</h2>
      <Pause key={game.evening_number}/>
      <Quote who={:otto}>"There. Nobody say a word."</Quote>
      if words.praise(game.evening.trip.outcome()) is some(praise) {
        <Quote who={:bea}>{praise}</Quote>
      }
    } else if game.evening.newcomers is some(party) {
      <h2 class="ring">"Ding dong!"</h2>
      <p>
        "{party.first.title} and {party.second.title} are here, {party.entrance}. One more leaf!"
      </p>
      <Quote who={party.first}>
        "What about the " <strong>{@room.title}</strong> "? {@reason}"
      </Quote>
    } else {
      <h2>"Just the four of us."</h2>
      <p>"It’s a quiet dinner, and a small table. This won’t take a minute."</p>
      <Quote who={:bea}>
        "We’ll eat in the " <strong>{@room.title}</strong> ", dears. {@reason}"
      </Quote>
    }
  </section>
}

// The search for the next room can take a while, and that shouldn't look like a hang.
view Pause() {
  var is_long = false

  task notice_long_pause {
    await sleep(2s)
    @is_long = true
  }

  <p>
    if @is_long { "The family is still deciding…" } else { "Everybody listens for the door." }
  </p>
}

pub view Quote(who: Relative, children: view()) {
  <div class="quote">
    <svg viewBox="-20 -20 40 40" aria-hidden="true"><Face who={who}/></svg>
    <p><small>{who.title}</small><q>children()</q></p>
  </div>
}

pub view Score() {
  live trip = game.evening.trip
  live stars = game.evening.stars()
  live is_down = game.evening.phase != :carrying

  <section class="score" aria-label="Score">
    <dl>
      <div><dt>"Scuffs this trip"</dt><dd>{@trip.scuffs.size}</dd></div>
      <div><dt>"Par"</dt><dd>{@trip.par}</dd></div>
      <div>
        <dt>"Stars"</dt>
        <dd class="starred"><Icon name={icons.star}/>{@stars}</dd>
      </div>
    </dl>
    <p role="status" class.starred={@is_down and @trip.outcome().has_star}>
      if @is_down {
        {words.award(@trip)}
      } else if not @trip.has_begun() and game.evening.earlier_trips.last() is some(last) {
        {words.last_award(last)}
      } else {
        {words.prospect(@trip.outcome())}
      }
    </p>
  </section>
}

pub view Progress() {
  live leaves = game.evening.table.leaves
  live guests = game.evening.guests

  <SeatingChart leaves={@leaves} guests={@guests}/>
  <dl class="figures">
    <div><dt>"Leaves"</dt><dd>{@leaves}</dd></div>
    <div><dt>"Seats"</dt><dd>{@guests.size}</dd></div>
    <div><dt>"Length"</dt><dd>"{(game.evening.table.length() / 100.0).to_fixed(2)} m"</dd></div>
    <div><dt>"Scuffs"</dt><dd>{game.evening.scuffs().size}</dd></div>
  </dl>
}

pub view Help() {
  live is_down = game.evening.phase != :carrying

  <p class="note tip">{words.tip(grandma.advice, game.evening.is_nearly_there())}</p>
  <button
    class="back-up"
    aria-keyshortcuts="Backspace"
    disabled={not game.evening.can_back_up()}
    on.click={controls.back_up()}
  >
    <Icon name={icons.step_back}/>"Back up a meter"
  </button>
  <div class="buttons">
    <button disabled={@is_down} on.click={grandma.ask()}>
      <Icon name={icons.route}/>"Show me how"
    </button>
    <button disabled={@is_down} on.click={grandma.ask(to_steer: true)}>
      <Icon name={icons.play}/>"Grandma, steer"
    </button>
    <button disabled={@is_down} on.click={controls.redo_trip()}>
      <Icon name={icons.undo_2}/>"Redo this trip"
    </button>
    <button on.click={leave()}><Icon name={icons.house}/>"Another house"</button>
  </div>
}

action leave() {
  skip if running

  if await leaving.is_sure() { leaving.move_house() }
}
