// How hands and clubs move on the stage. The jugglers face the audience, either side of x = 0.
import math { pi }
import ./clubs { Club }
import ./hands { Hand, Juggler, Slot, hand_of }
import ./pattern { Pattern }
import ./point { Point, mix }

// A club's balance point, and how far it leans from upright, in degrees clockwise.
pub data Pose { center: Point, angle: F64 }

// A club is caught this many beats before it's thrown again.
const dwell = 0.6
const hand_level = 266.0
const grip_to_center = 17.0

pub fn stand_x(juggler: Juggler) -> F64 {
  if juggler == :ada { -185.0 } else { 185.0 }
}

// The direction from a juggler's body to this hand, on the screen.
pub fn outward(hand: Hand) -> F64 {
  if hand.side == :right { -1.0 } else { 1.0 }
}

// Under real gravity a 6 would fly five times as high as a 3, so the high throws are flattened.
// A 3 is just high enough for the whole club to clear Ada's ears.
table rise(height: Int) -> F64 {
  1    => 6.0
  2    => 48.0
  3    => 148.0
  4    => 182.0
  5    => 212.0
  else => 238.0
}

// The y that a spinning club stays below, when it's thrown this high.
pub fn clearance(height: Int) -> F64 { hand_level - rise(height) - 44.0 }

pub fn hand_at(hand: Hand, time: F64) -> Point {
  since_throw = (time - F64(Int(hand.side))).floor_mod(2.0)
  if since_throw >= 2.0 - dwell { return scoop(hand, 1.0 - (2.0 - since_throw) / dwell) }

  share = since_throw / (2.0 - dwell)
  scoop(hand, 1.0).toward(scoop(hand, 0.0), share).moved(0.0, -14.0 * (pi * share.sqrt()).sin())
}

// A hand catches on the outside, dips, and throws from the inside.
fn scoop(hand: Hand, share: F64) -> Point {
  x = stand_x(hand.juggler) + outward(hand) * mix(76.0, 42.0, share)
  Point { x, y: hand_level + 15.0 * (pi * share).sin() }
}

fn held(hand: Hand, share: F64) -> Pose {
  angle = outward(hand) * mix(15.0, 70.0, share)
  lean = angle.to_radians()
  Pose {
    center: scoop(hand, share).moved(grip_to_center * lean.sin(), -grip_to_center * lean.cos()),
    angle,
  }
}

pub fn club_at(pattern: Pattern, club: Club, time: F64) -> Pose {
  flight = club.flight_at(pattern, time)
  air_time = F64(pattern.height(flight.slot)) - dwell
  if flight.elapsed < air_time {
    return flying(pattern, flight.slot, flight.elapsed / air_time)
  }

  held(hand_of(pattern.next(flight.slot)), (flight.elapsed - air_time) / dwell)
}

fn flying(pattern: Pattern, slot: Slot, share: F64) -> Pose {
  (from, to) = (held(hand_of(slot), 1.0), held(hand_of(pattern.next(slot)), 0.0))
  height = pattern.height(slot)
  spins = if height <= 2 { height - 1 } else { height - 2 }
  Pose {
    center: from.center.toward(to.center, share)
      .moved(0.0, -4.0 * rise(height) * share * (1.0 - share)),
    angle: mix(from.angle, to.angle - outward(hand_of(slot)) * 360.0 * F64(spins), share),
  }
}

// Turns the short way round.
pub fn Pose.toward(self, other: Pose, share: F64) -> Pose {
  turn = (other.angle - @angle + 180.0).floor_mod(360.0) - 180.0
  Pose { center: @center.toward(other.center, share), angle: @angle + turn * share }
}
