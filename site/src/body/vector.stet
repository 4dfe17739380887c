// A point or a direction in centimeters. For a cat, x is forward, y is her left and z is up.
pub data Vector { x: F64 = 0.0, y: F64 = 0.0, z: F64 = 0.0 }
pub Vector is vector

pub const forward = Vector { x: 1.0 }
pub const leftward = Vector { y: 1.0 }
pub const upward = Vector { z: 1.0 }

pub fn xyz(x: F64, y: F64, z: F64) -> Vector { Vector { x, y, z } }

pub fn Vector.dot(self, other: Vector) -> F64 { @x * other.x + @y * other.y + @z * other.z }

pub fn Vector.cross(self, other: Vector) -> Vector {
  xyz(@y * other.z - @z * other.y, @z * other.x - @x * other.z, @x * other.y - @y * other.x)
}

pub fn Vector.length(self) -> F64 { @dot(self).sqrt() }

// The same direction, one unit long. A vector of zero has no direction, and stays zero.
pub fn Vector.unit(self) -> Vector { self / max(@length(), 0.000001) }

// The nearest direction that's at right angles to `axis`, which has to be one unit long.
pub fn Vector.square_to(self, axis: Vector) -> Vector { (self - axis * @dot(axis)).unit() }

// Turned about the vertical, toward her left.
pub fn Vector.turned(self, angle: F64) -> Vector {
  xyz(@x * angle.cos() - @y * angle.sin(), @x * angle.sin() + @y * angle.cos(), @z)
}

pub fn Vector.mirrored(self) -> Vector { xyz(@x, -@y, @z) }

pub fn mix(from: F64, to: F64, share: F64) -> F64 { from + (to - from) * share }

// Goes gently from 0 at `from` to 1 at `to`, whichever of them is larger.
pub fn ramp(value: F64, from: F64, to: F64) -> F64 {
  share = ((value - from) / (to - from)).clamp(0.0, 1.0)
  share * share * (3.0 - 2.0 * share)
}

// Reads a value from evenly spaced stops, where `along` goes from 0 to 1.
pub fn between_stops(stops: [F64], along: F64) -> F64 {
  position = along * F64(stops.size - 1)
  index = position.to_int_clamped(0, stops.size - 2)
  mix(stops[index], stops[index + 1], position - F64(index))
}

expect forward.cross(leftward) == upward
expect between_stops([0.0, 10.0, 30.0], 0.75) == 20.0
expect [ramp(5.0, 4.0, 2.0), ramp(3.0, 4.0, 2.0), ramp(1.0, 4.0, 2.0)] == [0.0, 0.5, 1.0]
