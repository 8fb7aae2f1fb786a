// A position in meters or a velocity in meters a second. The street runs along x, and y points
// from the north curb to the south one.
pub data Vector { x: F64 = 0.0, y: F64 = 0.0 }
pub Vector is vector

pub fn Vector.length(self) -> F64 { (@x * @x + @y * @y).sqrt() }
pub fn Vector.distance_to(self, other: Vector) -> F64 { (other - self).length() }
pub fn Vector.angle(self) -> F64 { @y.atan2(@x) }

pub fn Vector.limited_to(self, limit: F64) -> Vector {
  length = @length()
  if length <= limit { self } else { self * (limit / length) }
}

expect Vector { x: 6.0, y: 8.0 }.limited_to(5.0) == Vector { x: 3.0, y: 4.0 }
expect Vector {}.limited_to(0.0) == Vector {}
