// A position or a velocity. The origin is the middle of the turning circle, and y points down.
pub data Vector { x: F64 = 0.0, y: F64 = 0.0 }
pub Vector is vector

// The unit vector that points this many degrees clockwise from straight up.
pub fn Vector.toward(degrees: F64) -> Vector {
  Vector { x: degrees.to_radians().sin(), y: -degrees.to_radians().cos() }
}

pub fn Vector.bearing(self) -> F64 { @x.atan2(-@y).to_degrees() }
pub fn Vector.dot(self, other: Vector) -> F64 { @x * other.x + @y * other.y }
pub fn Vector.length(self) -> F64 { @dot(self).sqrt() }

// The part of this vector that lies along `line`.
pub fn Vector.along(self, line: Vector) -> Vector { line * (@dot(line) / line.dot(line)) }
