// What the table leaves behind it.
import ../dining_table { half_width }
import ../obstacles { Scuff }
import ../trip { Trip }
import ./svg

pub const trip_colors: List<Literal> = [
  "#d9a012", "#4f9d4a", "#1d9aa8", "#3a64c8", "#8a4fc0", "#d64a94", "#e2602a",
]

pub view Scuffs(scuffs: [Scuff]) {
  for i, scuff in scuffs key i {
    <g class="scuff" transform={svg.placed(scuff.at, scuff.outward)}>
      <g fill="none" stroke-linecap="round" stroke-linejoin="round">
        <path d="M-3 -9v18" stroke="#e2452a" stroke-width="24" opacity="0.3"/>
        <path
          d="M-1 -19l-10 15l14 -11l-13 23l14 -13l-12 23l10 -9"
          stroke="#8f1a10"
          stroke-width="3"
        />
      </g>
    </g>
  }
}

// All the floor that the top passed over, and its outline at every sixth move.
pub view Sweep(trip: Trip, color: Literal) {
  live tops = ([trip.request.start] + trip.path).map(table => table.top())

  <g fill="none" stroke={color} stroke-linecap="round">
    <path
      class="swept"
      d={svg.lines(@tops.map(top => top.spine))}
      stroke-width={2.0 * half_width}
      opacity="0.16"
    />
    <path
      d={@tops.chunks(6).map(chunk => svg.capsule(chunk[0])).join("")}
      stroke-width="1.6"
      opacity="0.55"
    />
  </g>
}
