// Ada the fox and Bo the raccoon. Each is drawn around x = 0, and moved to their place.
import math { tau }
import ./hands { Hand, Juggler }
import ./motion { hand_at, outward, stand_x }
import ./playback
import ./point { Point }

const head_y = 196.0

pub view Performer(juggler: Juggler, watching: Point) {
  live nod = (1.2 * (tau * playback.time).sin()).round_to(1)
  live gaze = direction(Point { x: stand_x(juggler), y: head_y }, watching)

  <g class={juggler.name} transform="translate({stand_x(juggler)})">
    <ellipse class="shadow" cy="341" rx="40" ry="4"/>
    if juggler == :ada { <FoxTail/> } else { <RaccoonTail/> }
    <path class="legs" d="M -11 292 L -15 334 M 11 292 L 15 334"/>
    <path class="shoes" d="M -14 337 h -13 M 14 337 h 13"/>
    for hand in Hand.all if hand.juggler == juggler {
      <path class="arm" d={arm_path(hand, playback.time)}/>
    }
    <path
      class="shirt"
      d="M -20 224 Q 0 216 20 224 Q 30 260 24 294 Q 0 303 -24 294 Q -30 260 -20 224 Z"
    />
    if juggler == :ada {
      <path
        class="braid"
        d="M -10 246 h 20 M -10 259 h 20 M -10 272 h 20 M -23 290 Q 0 298 23 290"
      />
    } else {
      <path
        class="stripes"
        d="M -23 238 q 23 6 46 0 M -25.5 254 q 25.5 6 51 0 M -26 270 q 26 6 52 0 M -25 286 q 25 6 50 0"
      />
    }
    <g transform="translate(0 {head_y + @nod}) rotate({(6.0 * @gaze.x).round_to(1)})">
      if juggler == :ada { <FoxHead/> } else { <RaccoonHead/> }
      <Face gaze={@gaze}/>
    </g>
  </g>
}

// This shrinks for something close by, so that the eyes don't snap round as it passes.
fn direction(from: Point, to: Point) -> Point {
  length = max((to.x - from.x).hypot(to.y - from.y), 60.0)
  Point { x: (to.x - from.x) / length, y: (to.y - from.y) / length }
}

fn arm_path(hand: Hand, time: F64) -> Text {
  wrist = hand_at(hand, time).moved(-stand_x(hand.juggler), 0.0)
  shoulder = Point { x: 19.0 * outward(hand), y: 231.0 }
  elbow = Point { x: 22.0 * outward(hand) + 0.25 * wrist.x, y: wrist.y + 16.0 }
  "M {shoulder.svg()} Q {elbow.svg()} {wrist.svg()}"
}

// These are drawn after the clubs, so that they close over the handles.
pub view Gloves() {
  for hand in Hand.all {
    <g class="glove" transform="translate({hand_at(hand, playback.time).svg()})">
      <circle r="9"/>
      <text>
        if hand.side == :right { "R" } else { "L" }
      </text>
    </g>
  }
}

view Face(gaze: Point) {
  for x in [-13, 13] {
    <ellipse fill="#fff" cx={x} cy="-4" rx="6" ry="6.5"/>
    <circle class="coal" cx={F64(x) + 2.6 * gaze.x} cy={3.0 * gaze.y - 4.0} r="3.3"/>
  }
  <path class="coal" d="M -5 8 Q 0 5 5 8 Q 4 14 0 14 Q -4 14 -5 8 Z"/>
  <path class="smile" d="M -7 17 Q 0 23 7 17"/>
}

view FoxHead() {
  <path
    class="fur"
    d="M -30 -8 L -31 -48 L -8 -26 Q 0 -28 8 -26 L 31 -48 L 30 -8 L 39 7 Q 18 27 0 29 Q -18 27 -39 7 Z"
  />
  <path
    class="coal"
    opacity="0.7"
    d="M -26 -20 L -27 -38 L -15 -26 Z M 26 -20 L 27 -38 L 15 -26 Z"
  />
  <path class="cream" d="M -39 7 Q -14 -2 0 12 Q 14 -2 39 7 Q 18 27 0 29 Q -18 27 -39 7 Z"/>
}

view RaccoonHead() {
  <path
    class="fur"
    d="M -28 -14 Q -38 -50 -10 -27 Q 0 -30 10 -27 Q 38 -50 28 -14 L 39 8 Q 22 28 0 28 Q -22 28 -39 8 Z"
  />
  <path class="coal" opacity="0.7" d="M -25 -20 Q -30 -39 -16 -26 Z M 25 -20 Q 30 -39 16 -26 Z"/>
  <path class="cream" d="M -33 -2 Q -20 -28 0 -13 Q 20 -28 33 -2 Z"/>
  <path class="coal" d="M -36 5 Q -20 -22 0 -9 Q 20 -22 36 5 Q 20 14 0 3 Q -20 14 -36 5 Z"/>
  <ellipse class="cream" cy="15" rx="15" ry="12"/>
}

view FoxTail() {
  <path
    class="fur"
    d="M -16 284 Q -50 280 -70 298 Q -84 308 -102 298 Q -92 336 -58 328 Q -30 320 -16 294 Z"
  />
  <path
    class="cream"
    d="M -70 298 Q -84 308 -102 298 Q -95 326 -73 329 L -78 318 L -69 314 L -75 307 Z"
  />
}

view RaccoonTail() {
  <path class="tail" d="M 14 288 Q 44 326 84 310"/>
  <path class="tail-rings" d="M 14 288 Q 44 326 84 310"/>
}
