pub data Point { x: F64, y: F64 }

pub fn mix(from: F64, to: F64, share: F64) -> F64 { from + (to - from) * share }

pub fn Point.toward(self, other: Point, share: F64) -> Point {
  Point { x: mix(@x, other.x, share), y: mix(@y, other.y, share) }
}

pub fn Point.moved(self, dx: F64, dy: F64) -> Point { Point { x: @x + dx, y: @y + dy } }

// As SVG's paths and transforms take it.
pub fn Point.svg(self) -> Text { "{@x.round_to(1)} {@y.round_to(1)}" }
