<svg xmlns="http://www.w3.org/2000/svg" viewBox="-16 -16 32 32">
  <g transform="rotate(-35)">
    <rect x="-16" y="-8" width="32" height="16" rx="8" fill="#96552f"/>
    <rect x="-4" y="-8" width="8" height="16" fill="#f2c66d"/>
  </g>
</svg>
