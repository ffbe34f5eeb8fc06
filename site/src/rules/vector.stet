// A position in meters, or a velocity or a slope. As on the map, x is east and y is south.
pub data Vector { x: F64 = 0.0, y: F64 = 0.0 }
pub Vector is vector

pub fn Vector.new(x: F64, y: F64) -> Vector { Vector { x, y } }

// The unit vector at an angle, which is in radians clockwise from east.
pub fn Vector.along(angle: F64) -> Vector { Vector(angle.cos(), angle.sin()) }

pub fn Vector.angle(self) -> F64 { @y.atan2(@x) }
pub fn Vector.dot(self, other: Vector) -> F64 { @x * other.x + @y * other.y }
pub fn Vector.length(self) -> F64 { @dot(self).sqrt() }
pub fn Vector.distance_to(self, other: Vector) -> F64 { (other - self).length() }

// A quarter turn clockwise, which is to the right of someone who's facing along the vector.
pub fn Vector.right(self) -> Vector { Vector(-@y, @x) }

// A vector of zero has no direction, and stays zero.
pub fn Vector.unit(self) -> Vector {
  if @length() == 0.0 { self } else { self / @length() }
}

// The point that's `share` of the way from here to `other`.
pub fn Vector.toward(self, other: Vector, share: F64) -> Vector { self + (other - self) * share }
