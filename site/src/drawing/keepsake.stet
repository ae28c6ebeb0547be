// The picture of the whole evening, which is shown as the meal begins.
import ../evening { Evening }
import ../words
import ./floor_plan { Contents, RoomName, Walls }
import ./seating { Feast }
import ./svg { ink }
import ./traces { Scuffs, Sweep, trip_colors }

pub const picture_width = 1960
pub const picture_height = 1580

// If a trip is `singled_out`, the others fade.
pub view Keepsake(evening: Evening, singled_out: Int?) {
  live home = evening.home

  <svg
    id="keepsake"
    viewBox="-120 -110 {picture_width} {picture_height}"
    role="img"
    aria-label="The table’s swept path, and every scuff on the walls"
  >
    <rect x="-120" y="-110" width={picture_width} height={picture_height} rx="14" fill="#f3e6cb"/>
    <rect x="-94" y="-84" width="1908" height="1528" fill="none" stroke="#b89a68" stroke-width="3"/>
    <path d={svg.polygons(@home.spaces.flat_map(space => space.patches))} fill="#fffdf6"/>
    <g opacity="0.45"><Contents home={@home}/></g>
    for i, trip in evening.trips() key i {
      <g
        class="sweep"
        opacity={if singled_out is none or singled_out == i { 1.0 } else { 0.08 }}
        style.animation-delay="{i * 350}ms"
      >
        <Sweep trip={trip} color={trip_colors[i]}/>
      </g>
    }
    for room in @home.rooms() key room.kind {
      if room.kind != evening.trip.room() { <RoomName room={room}/> }
    }
    <Walls home={@home}/>
    <Feast table={evening.table} guests={evening.guests}/>
    <Scuffs scuffs={evening.scuffs()}/>
    <g font-family={svg.serif} text-anchor="middle" fill={ink}>
      <text x="860" y="1338" font-size="66" font-style="italic">
        "Dinner for {evening.guests.size} at {@home.number} Crooked Lane"
      </text>
      <text class="caption" x="860" y="1402" font-size="38">{words.summary(evening)}</text>
    </g>
  </svg>
}
