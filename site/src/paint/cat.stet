// Paints a cat as a few thousand locks of fur, one for each patch, from the farthest to the
// nearest.
import browser
import ../body/figure { Spot, figure }
import ../body/skeleton { Skeleton }
import ../body/vector { ramp }
import ../rules/scatter { wobble }
import ../rules/skin { Part, Patch, patch_count }
import ./brush { Pen }
import ./camera { Camera, Point }
import ./colors { Color, rgb }
import ./face { Eyes, Feature }

// How one patch looks. Fur is drawn in pointed locks, and anything else as a smooth surface.
pub data Tuft { color: Color, is_fur: Bool = true }

pub data Model { skeleton: Skeleton, tufts: List<Tuft>, eyes: Eyes }

type Mark = patch(Patch) | feature(Feature)

// Patches just past her outline still show, since their fur sticks out.
const edge_of_sight = -0.25

// Patches that are within this many centimeters of each other in depth count as one surface.
const surface_thickness = 1.5

const shadow_tint = rgb(0.68, 0.62, 0.64)

pub fn paint_cat(pen: Pen, model: Model, camera: Camera) {
  spots = figure(model.skeleton)
  for (_, mark) in far_to_near(model, spots, camera) {
    match mark {
      :patch(patch) => paint_tuft(pen, patch, spots[patch], model.tufts[patch], camera)
      :feature(feature) => face.paint(pen, feature, model.skeleton.head, model.eyes, camera)
    }
  }
}

fn far_to_near(model: Model, spots: [Spot], camera: Camera) -> List<(F64, Mark)> {
  var marks = List<(F64, Mark)>()
  for patch in 0..patch_count {
    spot = spots[patch]
    if camera.nearness(spot.normal) > edge_of_sight {
      marks.push((camera.nearness(spot.at), :patch(patch)))
    }
  }

  for feature in Feature.all {
    if face.nearness(feature, model.skeleton.head, camera) is some(nearness) {
      marks.push((nearness, :feature(feature)))
    }
  }

  marks.sort_with((a, b) => a.0 < b.0)
  marks
}

// The light is soft, so that it can't be mistaken for pigment. It fades toward her outline, which
// sets a pale leg apart from a pale body.
fn lit(color: Color, spot: Spot, camera: Camera) -> Color {
  facing = camera.nearness(spot.normal)
  from_above = spot.normal.dot(camera.up) * 0.8 - spot.normal.dot(camera.right) * 0.25
  shadow = 0.42 * ramp(facing, 0.7, -0.1) + 0.5 * ramp(from_above, 0.35, -0.9)
  shaded =
    rgb(color.red * shadow_tint.red, color.green * shadow_tint.green, color.blue * shadow_tint.blue)
  color.toward(shaded, shadow)
}

fn paint_tuft(pen: Pen, patch: Patch, spot: Spot, tuft: Tuft, camera: Camera) {
  center = camera.project(spot.at)
  radius = 0.72 * spot.size * camera.scale
  pen.fill_style = (lit(tuft.color, spot, camera) * (1.0 + 0.012 * wobble(patch, 6))).css()
  pen.begin_path()
  if tuft.is_fur {
    sideways = spot.lie.cross(spot.normal) * (0.3 * wobble(patch, 7))
    length = fur_length(patch) * (1.0 + 0.25 * wobble(patch, 8))
    trace_lock(
      pen,
      center,
      radius,
      camera.flatten((spot.lie + spot.normal * 0.42 + sideways) * length),
    )
  } else {
    pen.arc(center.x, center.y, radius, 0.0, 6.3)
  }

  pen.fill()
}

// In centimeters. It's longest on her body and tail, and like velvet on her face and ears.
fn fur_length(patch: Patch) -> F64 {
  if patch < Part.head.first or patch >= Part.tail.first { return 1.45 }
  if patch < Part.muzzle.first - 6 * Part.head.spokes { 1.25 } else { 0.7 }
}

// A round root that divides into three points. Seen end on, it's just the root.
fn trace_lock(pen: Pen, center: Point, radius: F64, reach: Point) {
  length = max(reach.x.hypot(reach.y), 0.001)
  along = reach * (max(length, radius * 1.1) / length)
  across = Point { x: -reach.y, y: reach.x } * (radius / length)
  heading = reach.y.atan2(reach.x)
  pen.arc(center.x, center.y, radius, heading + 1.57, heading - 1.57)
  for (ahead, aside) in [(0.85, -0.75), (0.5, -0.35), (1.1, 0.0), (0.5, 0.35), (0.85, 0.75)] {
    corner = center + along * ahead + across * aside
    pen.line_to(corner.x, corner.y)
  }
}

// The patch that's seen at a point of the canvas. Of those on the nearest surface there, it's the
// one whose middle is closest.
pub fn patch_under(point: Point, spots: [Spot], camera: Camera) -> Patch? {
  var hits = List<(Patch, F64, F64)>()
  for patch in 0..patch_count {
    offset = (camera.project(spots[patch].at) - point) / camera.scale
    miss = offset.x.hypot(offset.y)
    if miss < spots[patch].size { hits.push((patch, camera.nearness(spots[patch].at), miss)) }
  }

  hits.sort_with((a, b) => a.1 > b.1)
  (_, nearest, _) = try hits.first()
  hits.retain(((_, nearness, _)) => nearness > nearest - surface_thickness)
  hits.sort_with((a, b) => a.2 < b.2)
  hits[0].0
}

pub fn is_in_sight(patch: Patch, spots: [Spot], camera: Camera) -> Bool {
  seen = patch_under(camera.project(spots[patch].at), spots, camera) else patch
  camera.nearness(spots[seen].at - spots[patch].at) < surface_thickness
}
