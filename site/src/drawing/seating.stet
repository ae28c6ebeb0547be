// Who sits where.
import ../dining_table { Leaves, Seat, half_width, leaf_width }
import ../evening { Guest }
import ../geometry { Vector }
import ./people { Face }
import ./svg
import ./table_top { TableTop, half_span }

// The point on the table's center line that a seat looks toward.
fn focus_of(seat: Seat, leaves: Leaves) -> Vector {
  x = match seat {
    :head => half_span(leaves)
    :foot => -half_span(leaves)
    :left(board) | :right(board) => (F64(board) + 0.5) * leaf_width - half_span(leaves)
  }

  Vector(x, 0.0)
}

table facing_of(seat: Seat) -> Vector {
  :head     => Vector(-1.0, 0.0)
  :foot     => Vector(1.0, 0.0)
  :left(_)  => Vector(0.0, 1.0)
  :right(_) => Vector(0.0, -1.0)
}

// The point that's `distance` out from the table's edge at this seat.
fn place_of(seat: Seat, leaves: Leaves, distance: F64) -> Vector {
  focus_of(seat, leaves) - facing_of(seat) * (half_width + distance)
}

pub view SeatingChart(leaves: Leaves, guests: [Guest]) {
  <svg class="seating" viewBox="-226 -86 452 172" role="list" aria-label="Who sits where">
    <TableTop leaves={leaves}/>
    for guest in guests {
      <circle transform={svg.moved(place_of(guest.seat, leaves, -16.0))} r="10" fill={svg.cream}/>
      <g
        class="place-{guest.relative.name}"
        role="listitem"
        aria-label={guest.relative.title}
        data-tip={guest.relative.title}
        transform={svg.moved(place_of(guest.seat, leaves, 25.0))}
      >
        <g class="pop"><Face who={guest.relative}/></g>
      </g>
    }
  </svg>
}
