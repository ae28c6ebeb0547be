// Who sits where.
import ../dining_table { Leaves, Seat, Table, half_width, leaf_width }
import ../evening { Guest }
import ../geometry { Vector }
import ./people { Face, Overhead }
import ./svg
import ./table_top { TableTop, half_span, placement }

const dish_colors: List<Literal> = ["#c8762c", "#6fa845", "#f2d675", "#b3263e", "#e8913a"]

// The point on the table's center line that a seat looks toward.
fn focus_of(seat: Seat, leaves: Leaves) -> Vector {
  x = match seat {
    :head => half_span(leaves)
    :foot => -half_span(leaves)
    :left(board) | :right(board) => (F64(board) + 0.5) * leaf_width - half_span(leaves)
  }

  Vector(x, 0.0)
}

table facing_of(seat: Seat) -> Vector {
  :head     => Vector(-1.0, 0.0)
  :foot     => Vector(1.0, 0.0)
  :left(_)  => Vector(0.0, 1.0)
  :right(_) => Vector(0.0, -1.0)
}

// The point that's `distance` out from the table's edge at this seat.
fn place_of(seat: Seat, leaves: Leaves, distance: F64) -> Vector {
  focus_of(seat, leaves) - facing_of(seat) * (half_width + distance)
}

pub view SeatingChart(leaves: Leaves, guests: [Guest]) {
  <svg class="seating" viewBox="-226 -86 452 172" role="list" aria-label="Who sits where">
    <TableTop leaves={leaves}/>
    for guest in guests {
      <circle transform={svg.moved(place_of(guest.seat, leaves, -16.0))} r="10" fill={svg.cream}/>
      <g
        class="place-{guest.relative.name}"
        role="listitem"
        tabindex="0"
        aria-label={guest.relative.title}
        data-tip={guest.relative.title}
        transform={svg.moved(place_of(guest.seat, leaves, 25.0))}
      >
        <g class="pop"><Face who={guest.relative}/></g>
      </g>
    }
  </svg>
}

// The table where it stands in the house, laid, and with everyone in their chair.
pub view Feast(table: Table, guests: [Guest]) {
  <g class="feast" transform={placement(table)}>
    <TableTop leaves={table.leaves}/>
    for board in 0..=table.leaves {
      <circle
        transform={svg.moved(focus_of(:left(board), table.leaves))}
        r="9"
        fill={dish_colors[board % dish_colors.size]}
        stroke={svg.cream}
        stroke-width="2.5"
      />
    }
    for guest in guests {
      <g
        class="diner"
        transform={svg.placed(place_of(guest.seat, table.leaves, 14.0), facing_of(guest.seat))}
      >
        <rect
          x="-24"
          y="-17"
          width="34"
          height="34"
          rx="7"
          fill="#6b3d22"
          stroke={svg.ink}
          stroke-width="2"
        />
        <circle cx="28" r="9" fill="white" stroke="#4f7fb0" stroke-width="1.5"/>
        <g transform="scale(0.95)"><Overhead who={guest.relative}/></g>
      </g>
    }
  </g>
}
