// The furniture from above. Each piece is drawn with its back to the north.
import ../furniture { Item, Piece }
import ../geometry { Vector }
import ../house { House, Space }
import ./svg { cream, ink }

const cloth_colors: List<Literal> = ["#a5443a", "#3f6f7c", "#c99a3a", "#5d7444", "#6f5486"]

table color_of(item: Item) -> Literal {
  :sideboard or :bookcase => "#7b4a2c"
  :stove                  => "#59626b"
  :sink or :bathtub       => "#fbfbf7"
  :sofa                   => "#4f7f6b"
  :armchair               => "#b5584a"
  :plant                  => "#3d7447"
  :piano                  => "#2c2427"
}

pub view Furnishing(piece: Piece) {
  live item = piece.item

  <g
    class="furnishing"
    transform={svg.placed(piece.center, piece.along)}
    stroke={ink}
    stroke-width="2.5"
  >
    <rect
      x={-@item.width / 2.0}
      y={-@item.depth / 2.0}
      width={@item.width}
      height={@item.depth}
      rx={@item.rounding}
      fill={color_of(@item)}
    />
    <Details item={@item}/>
  </g>
}

view Details(item: Item) {
  match item {
    :sideboard => for x in [-36, 0, 36] { <circle cx={x} r="11" fill={cream} stroke="#4f7fb0"/> }
    :stove => for x in [-22, 22] { <circle cx={x} r="14" fill="#2c2427" stroke="#e0703c"/> }
    :sink => {
      <ellipse cy="2" rx="25" ry="13" fill="#b9dde6"/>
      <path d="M0 -20v14" stroke-width="5"/>
    }
    :sofa => <path d="M-50 29v-42h100v42M0 -13v42" fill="#6c9c86"/>
    :armchair => <path d="M-19 29v-42h38v42" fill="#d07a68"/>
    :bookcase => for i in 0..11 {
      <rect
        x={i * 10 - 55}
        y="-10"
        width="10"
        height={16 + i * 3 % 7}
        fill={cloth_colors[i * 2 % 5]}
        stroke-width="1"
      />
    }
    :plant => for angle in 0..360 by 45 {
      <ellipse
        cx="14"
        rx="13"
        ry="6"
        transform="rotate({angle})"
        fill="#74b163"
        stroke="#2f5c39"
        stroke-width="1.5"
      />
    }
    :piano => {
      <rect x="-54" y="6" width="108" height="19" fill={cream}/>
      <path d="M-48 12h98" stroke-width="12" stroke-dasharray="4 4 4 10 4 4 4 4 4 10"/>
    }
    :bathtub => {
      <rect x="-56" y="-22" width="112" height="44" rx="21" fill="#9fd3e2"/>
      <g fill="#ffd23e" stroke="none"><ellipse cx="14" rx="10" ry="7"/><circle cx="24" r="5"/></g>
    }
  }
}

// The direction along a closet that has the hall on its right.
pub fn along_closet(home: House, closet: Space) -> Vector {
  along = (
    closet.patches[1][0] + closet.patches[1][2] - closet.patches[0][0] - closet.patches[0][2]
  ).unit()
  has_hall_on_right = home.kind_at(closet.center + along.turned_right() * 130.0) == :hall
  if has_hall_on_right { along } else { along * -1.0 }
}

// Coats are soft, so they're no obstacle. They hang along the side that's away from the hall.
pub view Coats(home: House, closet: Space) {
  <g
    transform={svg.placed(closet.center, along_closet(home, closet))}
    stroke={ink}
    stroke-width="2"
  >
    <path d="M-140 -44h280" stroke-width="3"/>
    for i in 0..13 {
      <ellipse
        transform="translate({i * 20 - 120} -44) rotate({i * 7 % 19 - 9})"
        rx="8"
        ry={19 + i * 3 % 5}
        fill={cloth_colors[i * 3 % 5]}
      />
    }
  </g>
}
