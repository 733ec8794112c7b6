// A position, a velocity or a force. x runs down the street, and y points up.
pub data Vector { x: F64 = 0.0, y: F64 = 0.0 }
pub Vector is vector

pub fn Vector.dot(self, other: Vector) -> F64 { @x * other.x + @y * other.y }

pub fn Vector.length(self) -> F64 { @dot(self).sqrt() }

// The point that's a share of the way from this one to `other`.
pub fn Vector.toward(self, other: Vector, share: F64) -> Vector { self + (other - self) * share }

// Points straight down at an angle of zero, and further down the street as the angle grows.
pub fn hanging(angle: F64) -> Vector { Vector { x: angle.sin(), y: -angle.cos() } }
