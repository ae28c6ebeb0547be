// What the table leaves behind it.
import ../obstacles { Scuff }
import ./svg

pub view Scuffs(scuffs: [Scuff]) {
  for i, scuff in scuffs key i {
    <g transform={svg.placed(scuff.at, scuff.outward)}>
      <g class="scuff" fill="none" stroke-linecap="round" stroke-linejoin="round">
        <path d="M0 -15l-11 5l12 5l-12 5l12 5l-12 5l10 5" stroke="#d9251c" stroke-width="5"/>
        <path d="M9 -12l8 -6M11 0h10M9 12l8 6" stroke="#d9251c" stroke-width="3"/>
      </g>
    </g>
  }
}
