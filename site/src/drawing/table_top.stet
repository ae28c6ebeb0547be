// The table from above. It's drawn about its middle, with its front to the east.
import ../dining_table { Leaves, Table, half_width, leaf_width }
import ../geometry { Capsule, Segment, Vector }
import ./people { Overhead }
import ./svg { ink }

// The leaves have spent years in the attic, so no two have faded alike.
const woods: List<Literal> = [
  "#96552f", "#c98d4e", "#b06c38", "#dba566", "#a86540", "#cf9558", "#ba7a42",
]

pub fn placement(table: Table) -> Text { svg.placed(table.middle(), table.facing) }

// How far the straight sides run each way from the middle.
pub fn half_span(leaves: Leaves) -> F64 { F64(leaves + 1) * leaf_width / 2.0 }

pub fn outline(leaves: Leaves) -> Text {
  end = Vector(half_span(leaves), 0.0)
  svg.capsule(Capsule { spine: Segment(end * -1.0, end), radius: half_width })
}

pub view TableTop(leaves: Leaves) {
  <path d={outline(leaves)} fill={woods[0]}/>
  for leaf in 1..=leaves {
    <g transform="translate({(F64(leaf) + 0.5) * leaf_width - half_span(leaves)} 0)">
      <g class="leaf" stroke={ink}>
        <rect
          x={-leaf_width / 2.0}
          y={-half_width}
          width={leaf_width}
          height={2.0 * half_width}
          fill={woods[leaf]}
          stroke-width="1.5"
        />
        <path d="M-9 -30q4 20 0 44M3 -18q-4 24 1 48M12 -30q2 12 0 26" fill="none" opacity="0.2"/>
      </g>
    </g>
  }
  <path d={outline(leaves)} fill="none" stroke={ink} stroke-width="3"/>
}

pub view Carried(table: Table) {
  <path
    d={outline(table.leaves)}
    transform="translate(5 11) {placement(table)}"
    fill={ink}
    opacity="0.22"
  />
  <g class="carried" transform={placement(table)}><TableTop leaves={table.leaves}/></g>
  <g class="uncle" transform="{svg.placed(table.uncle(), table.facing)} scale(1.2)">
    <Overhead who={:otto}/>
  </g>
  <g class="player" transform="{svg.placed(table.player(), table.facing * -1.0)} scale(1.2)">
    <circle cx="-2" r="27" fill="#ffd23e" fill-opacity="0.55" stroke="#fff6e3" stroke-width="2.5"/>
    <Overhead who={:you}/>
  </g>
}
