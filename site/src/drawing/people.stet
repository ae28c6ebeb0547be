// The family, from above and from the front.
import ../family { Relative }
import ./svg { ink }

// Someone seen from above, facing east, with their hands out in front of them.
pub view Overhead(who: Relative) {
  <g stroke={ink} stroke-width="2" stroke-linecap="round">
    for side in [-1, 1] {
      <path d="M0 {side * 14}L19 {side * 13}" stroke-width="11"/>
      <path d="M0 {side * 14}L19 {side * 13}" stroke={who.shirt} stroke-width="7"/>
      <circle cx="22" cy={side * 13} r="4.5" fill={who.skin}/>
    }
    <ellipse cx="-4" rx="14" ry="20" fill={who.shirt}/>
    match who.hair {
      :bun => <circle cx="-16" r="6" fill={who.hair_color}/>
      :long => <ellipse cx="-8" rx="13" ry="12" fill={who.hair_color}/>
      :pigtails => for y in [-13, 13] { <circle cx="-8" cy={y} r="5.5" fill={who.hair_color}/> }
      else => {}
    }
    <circle cx="10" r="3" fill={who.skin}/>
    <circle cx="-2" r="12" fill={who.skin}/>
    if who.hair == :bald {
      <path d="M-1 -10a10 10 0 1 0 0 20" fill="none" stroke={who.hair_color} stroke-width="4.5"/>
    } else {
      <path d="M4 -10.4a12 12 0 1 0 0 20.8q4 -10.4 0 -20.8z" fill={who.hair_color}/>
    }
  </g>
}
