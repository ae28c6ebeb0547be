// The family, from above and from the front.
import ../family { Relative }
import ./svg { ink }

// Someone seen from above, facing east, with their hands out in front of them.
pub view Overhead(who: Relative) {
  <g stroke={ink} stroke-width="2" stroke-linecap="round">
    for side in [-1, 1] {
      <path d="M0 {side * 14}L19 {side * 13}" stroke-width="11"/>
      <path d="M0 {side * 14}L19 {side * 13}" stroke={who.shirt} stroke-width="7"/>
      <circle cx="22" cy={side * 13} r="4.5" fill={who.skin}/>
    }
    <ellipse cx="-4" rx="14" ry="20" fill={who.shirt}/>
    match who.hair {
      :bun => <circle cx="-16" r="6" fill={who.hair_color}/>
      :long => <ellipse cx="-8" rx="13" ry="12" fill={who.hair_color}/>
      :pigtails => for y in [-13, 13] { <circle cx="-8" cy={y} r="5.5" fill={who.hair_color}/> }
      else => {}
    }
    <circle cx="10" r="3" fill={who.skin}/>
    <circle cx="-2" r="12" fill={who.skin}/>
    if who.hair == :bald {
      <path d="M-1 -10a10 10 0 1 0 0 20" fill="none" stroke={who.hair_color} stroke-width="4.5"/>
    } else {
      <path d="M4 -10.4a12 12 0 1 0 0 20.8q4 -10.4 0 -20.8z" fill={who.hair_color}/>
    }
  </g>
}

// A portrait that fills a circle of radius 19 about the origin.
pub view Face(who: Relative) {
  <circle r="19" fill={who.shirt} stroke={svg.cream} stroke-width="1.5"/>
  <g fill={who.hair_color}>
    match who.hair {
      :short => <circle cy="-2" r="12.5"/>
      :bald => <rect x="-14" y="-5" width="28" height="10" rx="5"/>
      :bun => {
        <circle cy="-13.5" r="5"/>
        <circle cy="-0.5" r="12.5"/>
      }
      :long => <path d="M-13 12v-13a13 13 0 0 1 26 0v13z"/>
      :curly => for angle in 160..=380 by 36 {
        <circle cx="11" r="5.5" transform="rotate({angle})"/>
      }
      :pigtails => for x in [-13, 13] { <circle cx={x} cy="-3" r="5"/> }
    }
    <ellipse cy="2" rx="11" ry="12" fill={who.skin}/>
    if who.hair == :bald {
      <path d="M-7 8q2 -5 7 -3q5 -2 7 3q-4 1 -7 -1q-3 2 -7 1z"/>
    } else {
      <path d="M-11.5 1a11.5 12 0 0 1 23 0q-4 -2 -7 -7q-7 5 -16 7z"/>
    }
  </g>
  <g fill="none" stroke={ink} stroke-linecap="round">
    <path d="M-4 1.5v0.5M4 1.5v0.5" stroke-width="2.4"/>
    <path d="M-3 9q3 2.5 6 0" stroke-width="1.2"/>
  </g>
}
