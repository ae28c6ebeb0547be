// The marks on the floor that show the player where to go.
import ../dining_table { Table }
import ../geometry { Segment, Vector }
import ../house { Space }
import ./grounds { corner, size }
import ./svg { cream, ink }
import ./table_top { outline, placement }

pub view Destination(room: Space, doorways: [Segment]) {
  // A border across a doorway would look like a shut door.
  live border = svg.lines(room.edges.filter(edge => {
    doorways.all(doorway => doorway.distance_to(edge.middle()) > 1.0)
  }))

  <clipPath id="destination"><path d={svg.polygons(room.patches)}/></clipPath>
  <g clip-path="url(#destination)" stroke="#ffc21f" stroke-linecap="round">
    <path d={svg.polygons(room.patches)} fill="#fff3b8" fill-opacity="0.5" stroke="none"/>
    <path d={@border} stroke-width="84" opacity="0.35"/>
    <path d={@border} stroke-width="42"/>
  </g>
  <g class="signpost" transform={svg.moved(room.center + Vector(0.0, -62.0))}>
    <g class="bob">
      <path
        d="M-74 -28h148q10 0 10 10v30q0 10 -10 10h-60l-14 16l-14 -16h-60q-10 0 -10 -10v-30q0 -10 10 -10z"
        fill="#b5382b"
      />
      <text y="8" font-size="30" font-weight="bold" text-anchor="middle" fill={cream}>
        "In here!"
      </text>
    </g>
  </g>
}

// The floor that has to be free before the table can be set down.
pub view ElbowRoom(table: Table) {
  live needed = table.elbow_room()
  live half_length = @needed.spine.length() / 2.0 + @needed.radius

  <rect
    class="elbow-room"
    transform={svg.placed(table.middle(), table.facing)}
    x={-@half_length}
    y={-@needed.radius}
    width={2.0 * @half_length}
    height={2.0 * @needed.radius}
    rx={@needed.radius}
    fill="white"
    fill-opacity="0.25"
    stroke="#b5382b"
    stroke-width="4"
    stroke-dasharray="14 10"
  />
}

pub view Leash(from: Vector, to: Vector) {
  <g class="leash" fill="none" stroke={ink} stroke-width="4" stroke-linecap="round" opacity="0.5">
    <path d={svg.polyline([to, from])} stroke-dasharray="0 14"/>
    <circle transform={svg.moved(to)} r="14"/>
  </g>
}

// A dotted line for the front of the table to follow, and a ghost that keeps acting it out.
pub view Dots(tables: List<Table>, has_ghost: Bool) {
  var moment = 0

  task act_out {
    run while has_ghost
    restart on tables

    @moment = 0
    loop {
      await sleep(25ms)
      @moment = (@moment + 1) % tables.size
    }
  }

  <g fill="none" stroke="#7a3fa0" stroke-linecap="round" stroke-linejoin="round">
    <path
      class="way"
      d={svg.polyline(tables.map(table => table.front))}
      stroke-width="8"
      stroke-dasharray="0 17"
    />
    if has_ghost and tables.get(@moment) is some(ghost) {
      <path
        d={outline(ghost.leaves)}
        transform={placement(ghost)}
        fill="#7a3fa0"
        fill-opacity="0.2"
        stroke-width="3"
      />
      <circle transform={svg.moved(ghost.front)} r="11" fill="#7a3fa0"/>
    }
  </g>
}

// Words over someone's head, or under their feet, which are kept inside the picture.
pub view Bubble(speaker: Vector, words: Str, is_below: Bool) {
  live half = F64(words.char_count()) * 7.2 + 24.0
  live center = Vector(
    speaker.x.clamp(corner.x + @half, corner.x + size.x - @half),
    (speaker.y + (if is_below { 82.0 } else { -82.0 })).clamp(
      corner.y + 26.0,
      corner.y + size.y - 26.0,
    ),
  )
  live tail: List<Vector> = [
    @center - Vector(22.0, 0.0),
    @center.toward(speaker, 0.6),
    @center + Vector(22.0, 0.0),
  ]

  <g class="bubble" fill={ink} opacity="0.92">
    <path d={svg.polyline(@tail)}/>
    <g transform={svg.moved(@center)}>
      <rect x={-@half} y="-26" width={2.0 * @half} height="52" rx="26"/>
      <text y="10" font-size="28" text-anchor="middle" fill={cream}>{words}</text>
    </g>
  </g>
}
