// The tent. It runs far past the jugglers on every side, to fill a stage of any shape.
import ./hands { Juggler }
import ./motion { clearance, stand_x }

pub view Tent(ceiling: Int) {
  <linearGradient id="beam" x2="0" y2="1">
    <stop offset="0.3" stop-color="#ffe6b0" stop-opacity="0"/>
    <stop offset="1" stop-color="#ffe6b0" stop-opacity="0.2"/>
  </linearGradient>
  <radialGradient id="gloom" gradientUnits="userSpaceOnUse" cx="0" cy="280" r="640">
    <stop offset="0.2" stop-color="#140d1f" stop-opacity="0"/>
    <stop offset="1" stop-color="#140d1f" stop-opacity="0.9"/>
  </radialGradient>
  <rect x="-1500" y="-400" width="3000" height="800" fill="#2c173a"/>
  for stripe in -9..=9 {
    <path fill="#4a1a3e" d="M {stripe * 40 - 10} -400 h 20 L {stripe * 150 + 38} 320 h -76 Z"/>
  }
  <ellipse cy="400" rx="900" ry="94" fill="#57384a" stroke="#8d2746" stroke-width="18"/>
  <rect x="-1500" y="-400" width="3000" height="800" fill="url(#gloom)"/>
  for juggler in Juggler.all { <Podium juggler={juggler}/> }
  <Lights ceiling={ceiling}/>
}

view Podium(juggler: Juggler) {
  live x = stand_x(juggler)

  <path fill="url(#beam)" d="M {@x / 2.0} -260 L {@x + 120.0} 364 h -240 Z"/>
  <g transform="translate({@x})">
    <ellipse cy="364" rx="120" ry="13" fill="#977063"/>
    <path fill="#8d2746" d="M -58 340 v 24 a 58 8 0 0 0 116 0 v -24 Z"/>
    <ellipse cy="340" rx="58" ry="8" fill="#e9cfa6"/>
    <text class="billing" y="366">{juggler.title}</text>
  </g>
}

// The lights hang just above the highest throw that's allowed.
view Lights(ceiling: Int) {
  <g transform="translate(0 {clearance(ceiling)})">
    for bulb in -24..=24 {
      <path class="wire" d="M {bulb * 44 - 22} -12 q 22 12 44 0"/>
      <circle class="bulb" cx={bulb * 44} cy="-3" r="3"/>
    }
  </g>
}
