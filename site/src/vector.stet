import ./geometry { Point, sheet_size }

// A position or a push, in the same units as a Point but not rounded.
pub data Vector { x: F64 = 0.0, y: F64 = 0.0 }
pub Vector is vector

pub fn Vector.of(point: Point) -> Vector { Vector { x: F64(point.x), y: F64(point.y) } }

pub fn Vector.dot(self, other: Vector) -> F64 { @x * other.x + @y * other.y }
pub fn Vector.length(self) -> F64 { @dot(self).sqrt() }

// Whether this place is still ahead, at the end of a leg that goes from one other place to another.
pub fn Vector.is_beyond(self, from: Vector, to: Vector) -> Bool { (self - to).dot(to - from) > 0.0 }

// A quarter turn clockwise.
pub fn Vector.turned(self) -> Vector { Vector { x: -@y, y: @x } }

pub fn Vector.limited_to(self, limit: F64) -> Vector {
  length = @length()
  if length <= limit { self } else { self * (limit / length) }
}

// The nearest point that's on the sheet.
pub fn Vector.nearest_point(self) -> Point {
  Point { x: @x.round().to_int_clamped(0, sheet_size), y: @y.round().to_int_clamped(0, sheet_size) }
}

pub fn distance(a: Point, b: Point) -> F64 { (Vector.of(b) - Vector.of(a)).length() }
