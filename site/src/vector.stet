// Curves are worked out in floats, and rounded to a Point before the rules see them.
import ./geometry { Point, furthest }

// Since y points down the page, angles grow clockwise.
pub data Vector { x: F64 = 0.0, y: F64 = 0.0 }
pub Vector is vector

pub fn Vector.at(point: Point) -> Vector { Vector { x: F64(point.x), y: F64(point.y) } }
pub fn Vector.between(from: Point, to: Point) -> Vector { Vector.at(to) - Vector.at(from) }

pub fn Vector.polar(length: F64, angle: F64) -> Vector {
  Vector { x: angle.cos(), y: angle.sin() } * length
}

pub fn Vector.point(self) -> Point {
  Point {
    x: @x.round().to_int_clamped(-furthest, furthest),
    y: @y.round().to_int_clamped(-furthest, furthest),
  }
}

pub fn Vector.length(self) -> F64 { @dot(self).sqrt() }
pub fn Vector.angle(self) -> F64 { @y.atan2(@x) }
pub fn Vector.dot(self, other: Vector) -> F64 { @x * other.x + @y * other.y }

// This is positive if `other` points to the right of this one.
pub fn Vector.cross(self, other: Vector) -> F64 { @x * other.y - @y * other.x }
pub fn Vector.angle_to(self, other: Vector) -> F64 { @cross(other).atan2(@dot(other)) }

pub fn Vector.at_most(self, length: F64) -> Vector {
  if @length() <= length { self } else { self * (length / @length()) }
}

pub fn Vector.toward(self, other: Vector, share: F64) -> Vector { self + (other - self) * share }

pub fn distance(a: Point, b: Point) -> F64 { Vector.between(a, b).length() }
