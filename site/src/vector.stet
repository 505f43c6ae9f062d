// A position, a velocity or a force. As on a canvas, y points down.
pub data Vector { x: F64 = 0.0, y: F64 = 0.0 }
pub Vector is vector

pub const up = Vector { y: -1.0 }

pub fn at(x: F64, y: F64) -> Vector { Vector { x, y } }

pub fn Vector.dot(self, other: Vector) -> F64 { @x * other.x + @y * other.y }
pub fn Vector.length(self) -> F64 { @dot(self).sqrt() }
pub fn Vector.distance_to(self, other: Vector) -> F64 { (other - self).length() }

// A vector of zero has no direction, so it's taken to point up.
pub fn Vector.direction(self) -> Vector {
  length = @length()
  if length == 0.0 { up } else { self / length }
}

// Goes this far toward the target, and stops there if it's nearer.
pub fn Vector.moved_toward(self, target: Vector, distance: F64) -> Vector {
  if @distance_to(target) <= distance {
    target
  } else {
    self + (target - self).direction() * distance
  }
}
