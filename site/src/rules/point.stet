// A place on the wall, or a step from one place to another. The origin is the wall's top left
// corner, and y points down.
pub data Point { x: F64 = 0.0, y: F64 = 0.0 }
pub Point is vector

pub fn Point.new(x: F64, y: F64) -> Point { Point { x, y } }

// A step of length 1, at an angle in radians.
pub fn Point.at_angle(angle: F64) -> Point { Point(angle.cos(), angle.sin()) }

pub fn Point.dot(self, other: Point) -> F64 { @x * other.x + @y * other.y }
pub fn Point.cross(self, other: Point) -> F64 { @x * other.y - @y * other.x }
pub fn Point.length(self) -> F64 { @dot(self).sqrt() }
pub fn Point.distance_to(self, other: Point) -> F64 { (other - self).length() }
pub fn Point.quarter_turn(self) -> Point { Point(-@y, @x) }

// The point that's `share` of the way from this one to `other`.
pub fn Point.toward(self, other: Point, share: F64) -> Point { self + (other - self) * share }

pub fn Point.limited_to(self, length: F64) -> Point {
  if @length() <= length { self } else { self * (length / @length()) }
}
