// The house, as it's seen while the table is being carried through it.
import ./drawing/floor_plan { Contents, Floors, RoomName, Walls }
import ./drawing/grounds { Garden, Porch, corner, size }
import ./drawing/table_top { Carried }
import ./game

pub view Stage() {
  <svg
    class="plan"
    viewBox="{corner.x} {corner.y} {size.x} {size.y}"
    role="img"
    aria-label="The floor plan"
  >
    <Garden home={game.home}/>
    <Porch home={game.home}/>
    <Floors home={game.home}/>
    for room in game.home.rooms() key room.kind { <RoomName room={room}/> }
    <Contents home={game.home}/>
    <Walls home={game.home}/>
    <Carried table={game.evening.table}/>
  </svg>
}
