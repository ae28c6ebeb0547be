// The floors, the walls and the names of the rooms.
import ../geometry { Vector }
import ../house { House, Kind, Space, wall_radius }
import ./furnishings { Coats, Furnishing, along_closet }
import ./svg { cream, ink }

table floor_color(kind: Kind) -> Literal {
  :hall         => "#e6c896"
  :closet       => "#cdae80"
  :dining_room  => "#e5a98c"
  :kitchen      => "#f0dc9c"
  :parlor       => "#e3b3b4"
  :library      => "#a9c0b8"
  :conservatory => "#c3d69c"
  :music_room   => "#c4b4d6"
  :bathroom     => "#b2d6e0"
}

pub view Floors(home: House) {
  <defs>
    <pattern
      id="boards"
      width="240"
      height="56"
      patternUnits="userSpaceOnUse"
      patternTransform="rotate(-3)"
    >
      <path
        d="M0 1h240M0 29h240M60 1v28M180 29v28"
        stroke={ink}
        stroke-opacity="0.1"
        stroke-width="2"
      />
    </pattern>
    <pattern
      id="tiles"
      width="84"
      height="84"
      patternUnits="userSpaceOnUse"
      patternTransform="rotate(41)"
    >
      <path d="M0 0h42v84h42v-42h-84z" fill="white" fill-opacity="0.3"/>
    </pattern>
  </defs>
  for i, space in home.spaces key i {
    outline = svg.polygons(space.patches)
    <path
      d={outline}
      fill={floor_color(space.kind)}
      stroke={floor_color(space.kind)}
      stroke-width="3"
    />
    if space.kind is :kitchen | :bathroom | :conservatory {
      <path d={outline} fill="url(#tiles)"/>
    } else {
      <path d={outline} fill="url(#boards)"/>
    }
  }
}

pub view Contents(home: House) {
  for i, space in home.spaces key i {
    if space.kind == :closet { <Coats home={home} closet={space}/> }
  }
  for i, piece in home.furniture key i { <Furnishing piece={piece}/> }
}

pub view Walls(home: House) {
  live walls = svg.lines(home.walls)

  <g fill="none" stroke-linecap="round">
    <path d={@walls} stroke={ink} stroke-width="26" opacity="0.16" transform="translate(2 5)"/>
    <path class="walls" d={@walls} stroke={ink} stroke-width={2.0 * wall_radius + 3.0}/>
    <path d={@walls} stroke={cream} stroke-width="9"/>
    <path d={svg.lines(home.windows)} stroke="#6fb4d6" stroke-width="9" stroke-linecap="butt"/>
    <path
      d={svg.lines([home.front_door])}
      stroke="#b5382b"
      stroke-width="13"
      stroke-linecap="butt"
    />
  </g>
}

pub view RoomNames(home: House) {
  for room in home.rooms() key room.kind { <RoomName room={room}/> }

  // A closet's name is toward the hall, clear of the coats.
  for i, space in home.spaces key i {
    if space.kind == :closet {
      <RoomName room={space} offset={along_closet(home, space).turned_right() * 34.0}/>
    }
  }
}

pub view RoomName(room: Space, offset: Vector = Vector {}) {
  <text
    transform={svg.moved(room.center + offset + Vector(0.0, 12.0))}
    font-family={svg.serif}
    font-size="38"
    font-style="italic"
    text-anchor="middle"
    fill={ink}
    opacity="0.75"
  >
    {room.kind.title}
  </text>
}
