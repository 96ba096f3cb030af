// Where things go on the chart. Time runs to the right, with Ada's row above Bo's. One lap fills
// the middle, and the margins show the end of the lap before and the start of the next.
import ./clubs { Flight }
import ./hands { Juggler, Slot, juggler_of }
import ./pattern { Pattern }
import ./point { Point, mix }

pub data Layout { width: F64, margin: F64, beats: Int, ceiling: Int }

pub const heading_height = 30.0
const row_gap = 116.0
const padding = 12.0
const narrow_margin = 36.0

// A phone gives up most of the margins, to keep the throws large enough to tap. A short loop
// gets wider ones, or its arcs would be too flat to tell apart.
pub fn Layout.fitting(pattern: Pattern, window_width: Int) -> Layout {
  wide_margin = if pattern.beats == 4 { 230.0 } else { 160.0 }
  (width, margin) = if window_width < 700 { (500.0, narrow_margin) } else { (1000.0, wide_margin) }
  Layout { width, margin, beats: pattern.beats, ceiling: pattern.ceiling }
}

// How far a throw to oneself arches away from the row.
fn rise(height: Int) -> F64 { 16.0 + 12.0 * F64(height) }

pub fn Layout.height(self) -> F64 { @row(:bo) + rise(@ceiling) + padding }

pub fn Layout.lap_width(self) -> F64 { @width - 2.0 * @margin }

pub fn Layout.x_at(self, beat: F64) -> F64 { @margin + (beat + 0.5) * @lap_width() / F64(@beats) }

pub fn Layout.row(self, juggler: Juggler) -> F64 {
  top = heading_height + padding + rise(@ceiling)
  if juggler == :ada { top } else { top + row_gap }
}

pub fn Layout.spot(self, slot: Slot, lap: Int = 0) -> Point {
  Point { x: @x_at(F64(hands.beat_of(slot) + lap * @beats)), y: @row(juggler_of(slot)) }
}

// A narrow margin has a disc in its row, so there the name goes above Ada's and below Bo's.
pub fn Layout.name_spot(self, juggler: Juggler) -> Point {
  if @margin > narrow_margin { return Point { x: @margin / 5.0, y: @row(juggler) } }
  Point { x: 19.0, y: @row(juggler) + if juggler == :ada { -42.0 } else { 42.0 } }
}

// The playhead leaves by the lap's right edge, and comes back in at its left.
pub fn Layout.playhead(self, time: F64) -> F64 { @x_at((time + 0.5).floor_mod(F64(@beats)) - 0.5) }

// A throw's line, in every lap that could show.
pub fn Layout.path(self, pattern: Pattern, slot: Slot) -> Text {
  [-2, -1, 0, 1].map(lap => @curve(pattern, slot, lap).svg()).join(" ")
}

// How far down the chart a club is, as it rides along its throw's line.
pub fn Layout.rider_y(self, pattern: Pattern, flight: Flight) -> F64 {
  @curve(pattern, flight.slot, 0).at(flight.elapsed / F64(pattern.height(flight.slot))).y
}

// A cubic Bézier curve. Its points are evenly spaced across, so it advances evenly with time.
type Curve { from: Point, leaving: Point, arriving: Point, to: Point }

fn Layout.curve(self, pattern: Pattern, slot: Slot, lap: Int) -> Curve {
  (from, to) = (@spot(slot, lap), @spot(pattern.landings[slot], lap))
  outward = if juggler_of(slot) == :ada { -1.0 } else { 1.0 }

  // A pass leaves its row steeply, to clear the throws next to it.
  y = if pattern.is_pass(slot) {
    mix(from.y, to.y, 0.5)
  } else {
    from.y + outward * rise(pattern.height(slot)) * 4.0 / 3.0
  }

  third = (to.x - from.x) / 3.0
  Curve {
    from,
    leaving: Point { x: from.x + third, y },
    arriving: Point { x: to.x - third, y },
    to,
  }
}

fn Curve.svg(self) -> Text {
  "M {@from.svg()} C {@leaving.svg()} {@arriving.svg()} {@to.svg()}"
}

fn Curve.at(self, share: F64) -> Point {
  middle = @leaving.toward(@arriving, share)
  early = @from.toward(@leaving, share).toward(middle, share)
  late = middle.toward(@arriving.toward(@to, share), share)
  early.toward(late, share)
}
