import math { tau }

// A place on the camera, measured from its middle, with y pointing down. Neighboring pixels are one
// unit apart.
pub data Point { x: F64 = 0.0, y: F64 = 0.0 }
pub Point is vector

pub fn Point.polar(length: F64, angle: F64) -> Point {
  Point { x: length * angle.sin(), y: -length * angle.cos() }
}

pub fn Point.length(self) -> F64 { (@x * @x + @y * @y).sqrt() }

// Angles are in radians, and go clockwise from the top, as on a clock.
pub fn Point.angle(self) -> F64 { @x.atan2(-@y).floor_mod(tau) }

expect Point { x: 3.0, y: -4.0 }.length() == 5.0
expect Point { x: 0.0, y: -1.0 }.angle() == 0.0
expect Point { x: 1.0, y: 0.0 }.angle() == tau / 4.0
expect (Point.polar(2.0, 4.0).angle() - 4.0).abs() < 1e-9
