// The kitten by herself, as she's shown in the close-up and in her portraits.
import browser
import math { tau }
import ../body/figure { Spot }
import ../body/poses { Posture }
import ../rules/skin { Patch }
import ./brush { Pen, shadow }
import ./camera { Camera, Point }
import ./cat { Model, is_in_sight, paint_cat }

pub const width = 800.0
pub const height = 620.0

// `turn` is in degrees, from her right side at 0, by way of her face, to her left side at 180.
pub fn camera(posture: Posture, turn: F64) -> Camera {
  (tilt, floor) = if posture.is_awake() { (0.16, 560.0) } else { (0.55, 380.0) }

  // On her back, her sides have changed places.
  angle = if posture == :belly_up { 180.0 - turn } else { turn }
  Camera(-angle.to_radians(), tilt, Point { x: width / 2.0, y: floor }, 15.0)
}

pub fn paint_model(pen: Pen, model: Model, view_of_her: Camera) {
  (floor, scale) = (view_of_her.origin, view_of_her.scale)
  shadow(pen, floor.x, floor.y, 22.0 * scale, (1.0 + 16.0 * view_of_her.near.z) * scale)
  paint_cat(pen, model, view_of_her)
}

// Rings a patch. The ring is broken if the patch is on her far side, or is tucked away.
pub fn paint_pin(pen: Pen, spots: [Spot], patch: Patch, view_of_her: Camera) {
  center = view_of_her.project(spots[patch].at)
  pen.save()
  if not is_in_sight(patch, spots, view_of_her) { pen.set_line_dash([7.0, 9.0]) }
  pen.begin_path()
  pen.arc(center.x, center.y, 17.0, 0.0, tau)
  for (color, thickness) in [("#2a1c19", 7.0), ("#ffd45e", 4.0)] {
    pen.stroke_style = color
    pen.line_width = thickness
    pen.stroke()
  }

  pen.restore()
}
