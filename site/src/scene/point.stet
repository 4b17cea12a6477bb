// Positions on the canvas, and the ways that things move between them.

pub data Point { x: F64 = 0.0, y: F64 = 0.0 }
pub Point is vector

pub fn Point.new(x: F64, y: F64) -> Point { Point { x, y } }

// A number from 0 to 1 that looks random, and is the same on every frame.
pub fn scatter(index: Int, salt: F64) -> F64 {
  ((F64(index) * 12.9898 + salt * 78.233).sin() * 43758.5453).floor_mod(1.0)
}
