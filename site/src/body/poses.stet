// Her poses. Each is written with the back wall on her left, and is mirrored for the other side.
import math { pi }
import ../rules/beds { Pose, Side }
import ./skeleton { Bone, Head, Skeleton }
import ./vector { Vector, forward, upward, xyz }

type Point = [F64; 3]

fn point(at: Point) -> Vector { Vector { x: at[0], y: at[1], z: at[2] } }

fn bone(root: Point, upper: Point, lower: Point, tip: Point, top: Point = [0, 0, 1]) -> Bone {
  Bone {
    root: point(root),
    upper: point(upper),
    lower: point(lower),
    tip: point(tip),
    top: point(top),
  }
}

// The front of a leg faces forward when it hangs down, and upward when it reaches out.
fn leg(root: Point, upper: Point, lower: Point, tip: Point) -> Bone {
  Bone { ..bone(root, upper, lower, tip), top: forward + upward }
}

fn raised_leg(root: Point, upper: Point, lower: Point, tip: Point) -> Bone {
  Bone { ..bone(root, upper, lower, tip), top: forward }
}

fn head(center: Point, gaze: Point, top: Point = [0, 0, 1]) -> Head {
  Head { center: point(center), gaze: point(gaze), top: point(top) }
}

const standing_foreleg = leg([6, 2.2, 13], [6, 2.7, 9], [6.2, 2.7, 5.2], [6.9, 2.7, 1.8])
const standing_hindleg = leg([-9.6, 2.2, 13], [-9.6, 3, 9], [-11, 3.2, 5.2], [-10.6, 3.1, 1.8])

pub const standing = Skeleton {
  trunk: bone([-9, 0, 14.4], [-3, 0, 14.1], [3, 0, 14.3], [8, 0, 16.4]),
  head: head([12.6, 0, 21.4], [1, 0, -0.05]),
  left_foreleg: standing_foreleg,
  right_foreleg: standing_foreleg.mirrored(),
  left_hindleg: standing_hindleg,
  right_hindleg: standing_hindleg.mirrored(),
  tail: bone([-13.5, 0, 17], [-18.5, 0, 21], [-19.5, 0, 27], [-16.5, 0, 32], top: [1, 0, 1]),
}

const sitting_foreleg = leg([2.8, 2.7, 14], [4.4, 2.6, 10], [5, 2.3, 5.8], [5.9, 2.2, 1.8])
const sitting_hindleg = leg([-4.5, 3.2, 5.4], [-2, 4.8, 4], [0.5, 5.5, 2.2], [3.8, 5.7, 1.8])

pub const sitting = Skeleton {
  trunk: bone([-4.5, 0, 6], [-2, 0, 10.2], [0.5, 0, 14.4], [2, 0, 18.6], top: [-1, 0, 1]),
  head: head([3.6, 0, 24.6], [1, -0.3, 0], top: [0, 0.14, 1]),
  left_foreleg: sitting_foreleg,
  right_foreleg: sitting_foreleg.mirrored(),
  left_hindleg: sitting_hindleg,
  right_hindleg: sitting_hindleg.mirrored(),
  tail: bone([-9, 0, 3], [-9, -7, 1.7], [-3, -10.5, 1.6], [4.5, -9.6, 1.6]),
}

const folded_foreleg = leg([3.5, 2.8, 5.5], [5.2, 3.8, 2.8], [8.2, 3.4, 1.8], [10.6, 1.9, 1.8])
const folded_hindleg = leg([-8.4, 2.6, 5.6], [-7, 4, 3.4], [-4.4, 4.9, 2], [-1.4, 5, 1.8])

const loaf = Skeleton {
  trunk: bone([-8, 0, 5.6], [-3, 0, 5.9], [2, 0, 5.7], [6.5, 0, 7]),
  head: head([10.6, -1.4, 10.8], [0.62, -0.76, -0.14]),
  left_foreleg: folded_foreleg,
  right_foreleg: folded_foreleg.mirrored(),
  left_hindleg: folded_hindleg,
  right_hindleg: folded_hindleg.mirrored(),
  tail: bone([-12.5, 0, 4], [-13.4, -6, 1.8], [-7.5, -9, 1.6], [0, -8.8, 1.6]),
}

const snuggle = Skeleton {
  ..loaf,
  trunk: bone([-8.5, 0, 5.6], [-3, 0.6, 5.8], [2.5, 0.6, 5.7], [7.5, -0.6, 6]),
  head: head([11.4, -3.4, 7.4], [0.45, -0.88, -0.05], top: [0.3, 0.1, 1]),
  left_foreleg: leg([5, 2.6, 4.6], [9, 2, 2.4], [13, 0, 1.8], [16.4, -3, 1.8]),
  right_foreleg: leg([4, -2.6, 4.6], [5.4, -5.6, 2.4], [8, -8.6, 1.8], [11.4, -10, 1.8]),
}

const curl = Skeleton {
  trunk: bone([-7, -0.5, 5.6], [-3.5, 4.4, 5.9], [2.5, 4.8, 5.7], [7, 1.2, 5.6], top: [-3, 1, 4]),
  head: head([7.6, -4.4, 6], [-0.2, -0.96, -0.02], top: [0.34, 0, 1]),
  left_foreleg: leg([5.5, 2, 3], [4, -2, 2.2], [3.6, -6, 1.8], [5, -9.8, 1.8]),
  right_foreleg: leg([3.6, 2, 6.6], [1.8, -1.6, 4.8], [1, -5.2, 3], [1.6, -8.8, 2]),
  left_hindleg: leg([-7.4, -1, 4], [-5.6, -4, 3], [-4, -6.4, 1.9], [-1.6, -8.2, 1.8]),
  right_hindleg: leg([-6, -0.6, 7], [-4.4, -3.2, 6], [-3, -5.6, 4.6], [-1.4, -7.6, 3.8]),
  tail: bone([-10, -4.4, 3.4], [-8, -10, 1.8], [-2, -12.6, 1.7], [4.6, -12.8, 1.7]),
}

const sprawl = Skeleton {
  trunk: bone([-9, 1.5, 5.6], [-3, 2.6, 5.8], [3, 2.6, 5.6], [8.5, 1.4, 5.2], top: [0, 9, 4]),
  head: head([14, -1, 5.8], [0.25, -0.94, 0.16], top: [0.5, 0.2, 0.85]),
  left_foreleg: leg([5, 0.5, 3], [7, -4, 2.2], [9.8, -7.6, 1.8], [13.6, -9.8, 1.8]),
  right_foreleg: leg([5, 0, 7.6], [4.6, -4.2, 5.6], [5.4, -8, 3], [7.6, -11.4, 1.9]),
  left_hindleg: leg([-8, 0.5, 4], [-6.8, -4, 2.9], [-6.8, -8, 1.8], [-6, -11.6, 1.8]),
  right_hindleg: leg([-9, 0, 7.2], [-10.2, -4, 5.4], [-12, -7.4, 3.2], [-13.6, -10.8, 1.9]),
  tail: bone([-14, 3, 4.4], [-19.6, 2, 1.9], [-22.6, -3, 1.6], [-21, -9, 1.6]),
}

const belly_up = Skeleton {
  trunk: bone([-9, 0, 5.6], [-3, 1.2, 5.8], [3, 1.2, 5.6], [8.5, 0, 5], top: [0, 1, -2]),
  head: head([13.8, -1.6, 6], [0, -0.85, 0.5], top: [0.95, 0.1, 0.2]),
  left_foreleg: raised_leg([5, -2.6, 6], [5.6, -5.6, 9], [4.2, -7.4, 11.4], [1.4, -8, 10.8]),
  right_foreleg: raised_leg([5, 2, 8.4], [6, 0, 12.6], [5, -1.8, 15.4], [2.2, -3, 15.4]),
  left_hindleg: raised_leg([-9, -2.4, 5.6], [-9.8, -6, 7], [-12, -8.4, 8.2], [-14.4, -9.6, 10]),
  right_hindleg: raised_leg([-8.6, 1, 7.6], [-9.2, -1, 11], [-11, -2.8, 14], [-13.4, -4, 16]),
  tail: bone([-14, 0.6, 3.4], [-19.6, -0.4, 1.8], [-22.6, -5, 1.6], [-20, -10.6, 1.6]),
}

pub fn asleep(pose: Pose, wall_flank: Side) -> Skeleton {
  skeleton = match pose {
    :curl => curl
    :loaf => loaf
    :sprawl => sprawl
    :belly_up => belly_up
    :snuggle => snuggle
  }

  if wall_flank == :left { skeleton } else { skeleton.mirrored() }
}

// Part of the way from standing to asleep. To get onto her back, she has to roll over her side.
pub fn lying_down(pose: Pose, wall_flank: Side, share: F64) -> Skeleton {
  end = asleep(pose, wall_flank)
  if pose != :belly_up { return standing.toward(end, share) }
  on_side = asleep(:sprawl, wall_flank)
  if share < 0.5 {
    standing.toward(on_side, 2.0 * share)
  } else {
    on_side.toward(end, 2.0 * share - 1.0)
  }
}

// Standing in mid-step, which shows all four legs. `stride` goes round once in a pair of steps.
pub fn walking(stride: F64) -> Skeleton {
  Skeleton {
    ..standing,
    left_foreleg: swung(standing.left_foreleg, stride),
    right_foreleg: swung(standing.right_foreleg, stride + pi),
    left_hindleg: swung(standing.left_hindleg, stride + pi),
    right_hindleg: swung(standing.right_hindleg, stride),
  }
}

// A paw is off the ground while it's coming forward.
fn swung(limb: Bone, stride: F64) -> Bone {
  step = xyz(3.0 * stride.sin(), 0.0, 1.4 * max(stride.cos(), 0.0))
  Bone {
    ..limb,
    upper: limb.upper + step * 0.35,
    lower: limb.lower + step * 0.7,
    tip: limb.tip + step,
  }
}

// Standing for a picture, and looking round at someone in this direction as far as she can.
fn posing(toward_viewer: Vector) -> Skeleton {
  Skeleton { ..walking(pi / 2.0), head: Head { ..standing.head, gaze: looking(toward_viewer) } }
}

// The ways that she can be posed, to have a look at her.
pub table Posture | label: Str      | asleep_as: Pose? {
  standing        | "Standing"      | none
  sitting         | "Sitting"       | none
  loaf            | "In a loaf"     | :loaf
  curl            | "Curled up"     | :curl
  sprawl          | "Stretched out" | :sprawl
  belly_up        | "Belly up"      | :belly_up
}

pub fn Posture.is_awake(self) -> Bool { @asleep_as is none }

// Whichever side of her the viewer is on, she turns her face to it.
pub fn posed(posture: Posture, toward_viewer: Vector) -> Skeleton {
  if posture.asleep_as is some(pose) {
    return asleep(pose, if toward_viewer.y > 0.1 { :right } else { :left })
  }

  if posture == :standing { return posing(toward_viewer) }
  Skeleton { ..sitting, head: Head { ..sitting.head, gaze: looking(toward_viewer) } }
}

fn looking(toward_viewer: Vector) -> Vector {
  xyz(0.55 + max(toward_viewer.x, 0.0), toward_viewer.y * 1.2, 0.04)
}
