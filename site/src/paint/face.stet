// Her eyes, nose, whiskers and the pink of her ears, each drawn flat on its own piece of her head.
import browser
import ../body/skeleton { Head }
import ../body/vector { Vector, upward, xyz }
import ./brush { Pen, line, oval, shape }
import ./camera { Camera }

pub type Eyes = open | shut

pub type Feature =
  | left_eye
  | right_eye
  | nose
  | left_whiskers
  | right_whiskers
  | left_ear
  | right_ear

// Where a feature is on her head and the way it faces. `lift` is how far fur could be in front of
// its middle without hiding it.
data Mount { at: Vector, normal: Vector, lift: F64 }

// These are for her left side.
table mount_of(feature: Feature) -> Mount {
  :left_eye or :right_eye           => Mount { at: xyz(5.1, 2.55, 0.35), normal: xyz(0.91, 0.41, 0.04), lift: 1.5 }
  :nose                             => Mount { at: xyz(6.3, 0.0, -1.2), normal: xyz(1.0, 0.0, 0.1), lift: 1.6 }
  :left_whiskers or :right_whiskers => Mount { at: xyz(5.6, 1.5, -1.9), normal: xyz(0.95, 0.3, 0.0), lift: 2.5 }
  :left_ear or :right_ear           => Mount { at: xyz(1.5, 4.75, 5.5), normal: xyz(0.93, 0.25, -0.22), lift: 1.3 }
}

fn Feature.on_head(self, offset: Vector) -> Vector {
  if self is :right_eye | :right_whiskers | :right_ear { offset.mirrored() } else { offset }
}

// Where a feature comes in the order of painting. It's none if the feature is turned away.
pub fn nearness(feature: Feature, head: Head, camera: Camera) -> F64? {
  mount = mount_of(feature)
  if camera.nearness(head.turn(feature.on_head(mount.normal))) < 0.12 { return none }
  camera.nearness(head.point(feature.on_head(mount.at))) + mount.lift
}

// Each feature is drawn in centimeters, with x away from the middle of her face and y downward.
pub fn paint(pen: Pen, feature: Feature, head: Head, eyes: Eyes, camera: Camera) {
  mount = mount_of(feature)
  above = upward.square_to(mount.normal.unit())
  outward = camera.flatten(head.turn(feature.on_head(above.cross(mount.normal.unit()))))
  downward = camera.flatten(head.turn(feature.on_head(-above)))
  center = camera.project(head.point(feature.on_head(mount.at)))
  pen.save()
  pen.transform(outward.x, outward.y, downward.x, downward.y, center.x, center.y)
  match feature {
    :left_eye | :right_eye if eyes == :shut => paint_shut_eye(pen)
    :left_eye => paint_open_eye(pen, glint: -0.35)
    :right_eye => paint_open_eye(pen, glint: 0.35)
    :nose => paint_nose(pen)
    :left_whiskers | :right_whiskers => paint_whiskers(pen)
    :left_ear | :right_ear => paint_ear(pen)
  }

  pen.restore()
}

fn paint_open_eye(pen: Pen, glint: F64) {
  iris = pen.create_linear_gradient(0, -1.2, 0, 1.2)
  iris.add_color_stop(0, "#2f6db8")
  iris.add_color_stop(1, "#9fd8f7")
  almond = Path2D("M -1.3 0.6 C -1.3 -1.2 0.7 -1.6 1.5 -0.5 C 1.4 1.2 -0.2 1.5 -1.3 0.6")
  pen.fill_style = iris
  pen.fill(almond)
  pen.stroke_style = "#2a1c19"
  pen.line_width = 0.2
  pen.stroke(almond)
  oval(pen, -0.05, 0.0, 0.62, 0.86, "#171319")
  oval(pen, glint, -0.42, 0.28, 0.28, "#ffffff")
  oval(pen, -glint, 0.45, 0.12, 0.12, "#ffffffb0")
}

// A pale line under the dark one keeps the eye in sight once her mask has come in.
fn paint_shut_eye(pen: Pen) {
  line(pen, "M -1.1 0.5 Q 0.2 1.4 1.3 0.2", "#f6e7d2a0", 0.3)
  line(pen, "M -1.15 0.25 Q 0.2 1.1 1.4 -0.1", "#21150f", 0.3)
}

fn paint_nose(pen: Pen) {
  line(pen, "M 0 0.4 V 0.9 M -1.1 1.15 Q -0.4 1.6 0 0.9 Q 0.4 1.6 1.1 1.15", "#2a1a16c0", 0.14)
  shape(
    pen,
    "M -0.7 -0.25 Q 0 -0.55 0.7 -0.25 Q 0.55 0.25 0 0.55 Q -0.55 0.25 -0.7 -0.25",
    "#c9827f",
  )
}

fn paint_whiskers(pen: Pen) {
  whiskers = "M 0 -0.2 Q 3 -1.2 6 -0.7 M 0.1 0.1 Q 3 -0.2 6.2 0.9 M 0 0.4 Q 2.6 0.6 5.2 2.3"
  line(pen, whiskers, "#fffaf0d0", 0.08)
}

fn paint_ear(pen: Pen) {
  shape(pen, "M -1.6 0.3 Q -0.6 -1.6 1 -2.5 Q 1.5 -0.4 0.9 1.7 Q -0.2 0.7 -1.6 0.3", "#e59a9470")
}
