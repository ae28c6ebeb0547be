// The house, as it's seen while the table is being carried through it.
import ./commentary
import ./drawing/floor_plan { Contents, Floors, RoomNames, Walls }
import ./drawing/grounds { Callers, Garden, Porch, corner, size }
import ./drawing/guides { Bubble, Destination, Dots, ElbowRoom, Leash }
import ./drawing/table_top { Carried }
import ./drawing/traces { Scuffs }
import ./game
import ./geometry { Vector }
import ./grandma
import ./steering

// The event gives pixels on the screen, and the plan may be drawn at any size.
fn centimeters_a_pixel(event: PointerEvent) -> F64 { size.x / event.width }

fn spot_under(event: PointerEvent) -> Vector {
  corner + Vector(event.x, event.y) * centimeters_a_pixel(event)
}

pub view Stage() {
  <div class="stage" style.--shape="{size.x} / {size.y}"><Plan/></div>
}

view Plan() {
  live table = game.evening.table

  <svg
    class="plan"
    viewBox="{corner.x} {corner.y} {size.x} {size.y}"
    role="img"
    aria-label="The floor plan"
    on.pointerdown={steering.press_pointer(event, spot_under(event), @table.front)}
    on.pointermove={steering.move_pointer(event, spot_under(event), centimeters_a_pixel(event))}
    on.pointerup={steering.release_pointer(event)}
    on.pointercancel={steering.release_pointer(event)}
  >
    // On a phone, the style sheet zooms in on the table for as long as a finger is down.
    <g
      class="scene"
      class.close-up={steering.is_by_finger}
      style.transform-origin="{@table.middle().x}px {@table.middle().y}px"
    >
      <Scene/>
    </g>
  </svg>
}

view Scene() {
  live table = game.evening.table
  live room = game.evening.trip.request.room
  live is_carrying = game.evening.phase == :carrying
  live scuffs = game.evening.scuffs()

  <Garden home={game.home}/>
  <Porch home={game.home}/>
  <Floors home={game.home}/>
  if @is_carrying {
    <Destination room={@room} doorways={game.home.doorways}/>
  }
  <RoomNames home={game.home}/>
  <Contents home={game.home}/>
  <Walls home={game.home}/>
  if game.evening.newcomers is some(party) {
    <Callers key={party} home={game.home} party={party}/>
  }
  if grandma.advice is :shown(way) {
    <Dots tables={way.tables} has_ghost={not grandma.ask.running}/>
  }
  if game.evening.is_nearly_there() { <ElbowRoom table={@table}/> }
  if @is_carrying and steering.target is some(target) { <Leash from={@table.front} to={target}/> }
  <Carried table={@table}/>

  // These go on top, or the player would hide the scuff on whatever has stopped them.
  <Scuffs scuffs={@scuffs}/>
  if commentary.saying is some(words) {
    <Bubble speaker={@table.uncle()} words={words} is_below={@table.facing.y < -0.3}/>
  } else if @table == game.home.first_table {
    <Bubble speaker={@table.player()} words="This is you. Drag to lead!" is_below={false}/>
  }
}
