// The end of the evening.
import browser
import icons { Icon }
import ./bookkeeper
import ./dinner
import ./drawing/keepsake { Keepsake, picture_height, picture_width }
import ./drawing/traces { trip_colors }
import ./game
import ./leaving
import ./panel { Quote }
import ./words

pub view Meal() {
  var singled_out: Int? = none

  <div class="stage" style.--shape="{picture_width} / {picture_height}">
    <Keepsake evening={game.evening} singled_out={@singled_out}/>
  </div>
  <div class="panel">
    <section class="paper" tabindex="-1" autofocus>
      <h2>"Dinner is served."</h2>
      <p>{words.ending(game.evening)}</p>
      <Quote who={:bea}>{words.verdict(game.evening.scuffs().size)}</Quote>
      if bookkeeper.standing is some(standing) {
        <p class="standing">{words.standing(standing)}</p>
      }
    </section>
    <Trips singled_out={edit @singled_out}/>
    <div class="buttons">
      <button on.click={save_picture()}><Icon name={icons.download}/>"Save picture"</button>
      <button disabled={dinner.wait_after_serving.running} on.click={leaving.play_again()}>
        <Icon name={icons.undo_2}/>"Play again"
      </button>
      <button
        class="primary"
        disabled={dinner.wait_after_serving.running}
        on.click={leaving.move_house()}
      >
        <Icon name={icons.house}/>"Another house"
      </button>
    </div>
  </div>
}

view Trips(edit singled_out: Int?) {
  <div class="trips">
    <p class="note">"Pick a trip to see its path alone."</p>
    for i, trip in game.evening.trips() key i {
      <button
        aria-pressed={@singled_out == i}
        on.click={@singled_out = if @singled_out == i { none } else { i }}
      >
        <span class="swatch" style.background-color={trip_colors[i]}></span>
        <b>{trip.room().title}</b>
        <small>
          "{trip.meters().to_fixed(1)} m, {trip.scuffs.size.with_noun("scuff", "scuffs")}"
        </small>
        <span class="par">"par {trip.par}"</span>
        if trip.outcome().has_star {
          <span class="earned starred"><Icon name={icons.star}/>"star"</span>
        } else if trip.is_helped {
          <span class="earned">"helped"</span>
        }
      </button>
    }
  </div>
}

fn save_picture() {
  picture = document.query_selector("#keepsake") else return
  text = XMLSerializer().serialize_to_string(picture)
  Files.download(File([text], "dinner-at-{game.home.number}-crooked-lane.svg"))
}
