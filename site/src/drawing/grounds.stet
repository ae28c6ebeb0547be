// The garden at night, and the path to the front door.
import random
import ../family { Party }
import ../geometry { Vector }
import ../house { House }
import ./people { Overhead }
import ./svg { ink }

// The part of the world that's drawn, which has room for any house and its porch.
pub const corner = Vector(-190.0, -70.0)
pub const size = Vector(2000.0, 1344.0)

pub view Garden(home: House) {
  for i, bush in bushes(home) key i {
    <g transform="{svg.moved(bush)} rotate({i * 67}) scale({0.75 + F64(i % 4) * 0.12})">
      for angle in 0..360 by 72 {
        <circle cx="24" r="27" transform="rotate({angle})" fill="#21473f"/>
      }
      <circle r="27" fill="#2b5a4c"/>
      <path
        d="M-22 -12h0M10 22h0M20 -20h0"
        stroke="#c9605a"
        stroke-width="7"
        stroke-linecap="round"
      />
    </g>
  }
}

fn bushes(home: House) -> List<Vector> {
  var rng = random.stream(home.number, 99), found = List<Vector>()
  for _ in 0..130 {
    spot =
      corner + Vector(60.0 + rng.float() * (size.x - 120.0), 60.0 + rng.float() * (size.y - 120.0))
    is_outdoors =
      home.kind_at(spot) is none and home.walls.all(wall => wall.distance_to(spot) > 70.0)
    is_in_the_way =
      home.front_door.distance_to(spot) < 190.0 or found.any(bush => bush.distance_to(spot) < 90.0)
    if is_outdoors and not is_in_the_way { found.push(spot) }
  }

  found
}

// This puts the origin at the front door, with the hall to the east and the porch to the west.
fn at_front_door(home: House) -> Text {
  svg.placed(home.front_door.middle(), home.front_door.direction().turned_right())
}

pub view Porch(home: House) {
  <g transform={at_front_door(home)} stroke={ink} stroke-width="3">
    <path d="M0 -112a112 112 0 0 0 0 224z" fill="#9a948a"/>
    <path d="M0 -88a88 88 0 0 0 0 176z" fill="#c4baa6"/>
    <rect x="-52" y="-38" width="36" height="76" rx="5" fill="#a8763e"/>
  </g>
}

// The latest relatives wait on the porch, so as not to be in the way.
pub view Callers(home: House, party: Party) {
  <g transform={at_front_door(home)}>
    <circle class="chime" r="150" fill="none" stroke="#ffd23e" stroke-width="8" opacity="0"/>
    <g class="walk-up">
      <g transform="translate(-60 -28) scale(1.2)"><Overhead who={party.first}/></g>
      <g transform="translate(-72 28) scale(1.2)"><Overhead who={party.second}/></g>
    </g>
  </g>
}
