<svg xmlns="http://www.w3.org/2000/svg" viewBox="-26 -26 52 52">
  <g transform="rotate(40)" fill="#ffc83d">
    <path d="M -2 25 L -3 2 C -12 -12 -10 -19 -4 -30 H 4 C 10 -19 12 -12 3 2 L 2 25 Z"/>
    <path d="M -8 -8 Q -9.6 -13 -8.5 -18 H 8.5 Q 9.6 -13 8 -8 Z" fill="#ff5470"/>
    <circle cy="26" r="3.6"/>
  </g>
</svg>
