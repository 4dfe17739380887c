// Flattens a cat onto a canvas.
import ../body/vector { Vector, xyz }

pub data Point { x: F64, y: F64 }
pub Point is vector

// `origin` is where the floor under her is on the canvas, and `scale` is in pixels a centimeter.
pub data Camera { right: Vector, up: Vector, near: Vector, origin: Point, scale: F64 }

// With no turn she faces right, and shows her right side. `tilt` is how far down the camera looks.
pub fn Camera.new(turn: F64, tilt: F64, origin: Point, scale: F64) -> Camera {
  Camera {
    right: xyz(1.0, 0.0, 0.0).turned(-turn),
    up: xyz(0.0, tilt.sin(), tilt.cos()).turned(-turn),
    near: xyz(0.0, -tilt.cos(), tilt.sin()).turned(-turn),
    origin,
    scale,
  }
}

// Where a direction points on the canvas.
pub fn Camera.flatten(self, direction: Vector) -> Point {
  Point { x: direction.dot(@right) * @scale, y: -direction.dot(@up) * @scale }
}

pub fn Camera.project(self, at: Vector) -> Point { @origin + @flatten(at) }

// For a place, this is larger the nearer it is. For a normal, it's how squarely that faces us.
pub fn Camera.nearness(self, at: Vector) -> F64 { at.dot(@near) }
