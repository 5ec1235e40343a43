// A place or a direction in the plane, with y pointing down.
pub data Point { x: F64 = 0.0, y: F64 = 0.0 }
pub Point is vector

pub fn Point.polar(radius: F64, angle: F64) -> Point {
  Point { x: radius * angle.cos(), y: radius * angle.sin() }
}

pub fn Point.dot(self, other: Point) -> F64 { @x * other.x + @y * other.y }

pub fn Point.squared_distance(self, other: Point) -> F64 {
  (dx, dy) = (other.x - @x, other.y - @y)
  dx * dx + dy * dy
}

pub fn Point.distance(self, other: Point) -> F64 { @squared_distance(other).sqrt() }

// The point that's `share` of the way to `other`.
pub fn Point.toward(self, other: Point, share: F64) -> Point { self + (other - self) * share }

// Turns it clockwise about the origin.
pub fn Point.turned(self, angle: F64) -> Point {
  Point { x: @x * angle.cos() - @y * angle.sin(), y: @x * angle.sin() + @y * angle.cos() }
}
