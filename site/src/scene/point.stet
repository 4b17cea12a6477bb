// Positions on the canvas, and the ways that things move between them.

pub data Point { x: F64 = 0.0, y: F64 = 0.0 }
pub Point is vector

pub fn Point.new(x: F64, y: F64) -> Point { Point { x, y } }

pub fn Point.distance_to(self, other: Point) -> F64 { (other.x - @x).hypot(other.y - @y) }

pub data Area { top_left: Point, bottom_right: Point }

pub fn Area.new(top_left: Point, bottom_right: Point) -> Area { Area { top_left, bottom_right } }

pub fn Area.nearest_to(self, at: Point) -> Point {
  Point(at.x.clamp(@top_left.x, @bottom_right.x), at.y.clamp(@top_left.y, @bottom_right.y))
}

// A number from 0 to 1 that looks random, and is the same on every frame.
pub fn scatter(index: Int, salt: F64) -> F64 {
  ((F64(index) * 12.9898 + salt * 78.233).sin() * 43758.5453).floor_mod(1.0)
}

pub fn blend(from: F64, to: F64, share: F64) -> F64 { from + (to - from) * share }

// How far `time` is through a span, from 0 until it starts to 1 once it's over.
pub fn progress(time: F64, start: F64, length: F64) -> F64 {
  ((time - start) / length).clamp(0.0, 1.0)
}

pub fn eased(share: F64) -> F64 { share * share * (3.0 - 2.0 * share) }

// A quadratic Bézier curve.
pub data Curve { from: Point, bend: Point, to: Point }

pub fn Curve.new(from: Point, to: Point, pull: Point) -> Curve {
  Curve { from, bend: (from + to) / 2.0 + pull, to }
}

pub fn Curve.at(self, share: F64) -> Point {
  rest = 1.0 - share
  @from * (rest * rest) + @bend * (2.0 * rest * share) + @to * (share * share)
}
