// A skeleton says where each part of her is. One can be blended into another, to move her.
import ../rules/skin { Part }
import ./vector { Vector, xyz }

// A curve through four points. `top` is the way that the part's topmost line faces at its root.
pub data Bone { root: Vector, upper: Vector, lower: Vector, tip: Vector, top: Vector }
pub Bone is vector

pub fn Bone.straight(root: Vector, tip: Vector, top: Vector) -> Bone {
  third = (tip - root) / 3.0
  Bone { root, upper: root + third, lower: tip - third, tip, top }
}

// The cubic that passes through the four points as `along` goes from 0 to 1.
pub fn Bone.point(self, along: F64) -> Vector {
  t = 3.0 * along
  @root * ((1.0 - t) * (t - 2.0) * (t - 3.0) / 6.0)
    + @upper * (t * (t - 2.0) * (t - 3.0) / 2.0)
    + @lower * (t * (1.0 - t) * (t - 3.0) / 2.0)
    + @tip * (t * (t - 1.0) * (t - 2.0) / 6.0)
}

pub fn Bone.direction(self, along: F64) -> Vector {
  (@point(along + 0.01) - @point(along - 0.01)).unit()
}

pub fn Bone.mirrored(self) -> Bone {
  Bone {
    root: @root.mirrored(),
    upper: @upper.mirrored(),
    lower: @lower.mirrored(),
    tip: @tip.mirrored(),
    top: @top.mirrored(),
  }
}

pub data Head { center: Vector, gaze: Vector, top: Vector }
pub Head is vector

// Takes an offset in the head's own terms, where x is toward the nose, and turns it with the head.
pub fn Head.turn(self, offset: Vector) -> Vector {
  ahead = @gaze.unit()
  above = @top.square_to(ahead)
  ahead * offset.x + above.cross(ahead) * offset.y + above * offset.z
}

pub fn Head.point(self, offset: Vector) -> Vector { @center + @turn(offset) }

fn Head.carry(self, bone: Bone) -> Bone {
  Bone.straight(@point(bone.root), @point(bone.tip), @turn(bone.top))
}

const skull = Bone.straight(xyz(-0.3, 0.0, 0.0), xyz(0.3, 0.0, 0.0), xyz(0.0, 0.0, 1.0))
const muzzle = Bone.straight(xyz(3.9, 0.0, -1.6), xyz(4.9, 0.0, -1.8), xyz(0.0, 0.0, 1.0))
const left_ear = Bone.straight(xyz(0.4, 3.3, 3.0), xyz(1.0, 6.0, 8.6), xyz(1.0, 0.35, 0.0))

pub data Skeleton {
  trunk: Bone,
  head: Head,
  left_foreleg: Bone,
  right_foreleg: Bone,
  left_hindleg: Bone,
  right_hindleg: Bone,
  tail: Bone,
}

pub Skeleton is vector

pub fn Skeleton.bone(self, part: Part) -> Bone {
  match part {
    :trunk => @trunk
    :head => @head.carry(skull)
    :muzzle => @head.carry(muzzle)
    :left_ear => @head.carry(left_ear)
    :right_ear => @head.carry(left_ear.mirrored())
    :left_foreleg => @left_foreleg
    :right_foreleg => @right_foreleg
    :left_hindleg => @left_hindleg
    :right_hindleg => @right_hindleg
    :tail => @tail
  }
}

// The same pose the other way round. Her legs swap roles, and each stays on its own side of her.
pub fn Skeleton.mirrored(self) -> Skeleton {
  Skeleton {
    trunk: @trunk.mirrored(),
    head: Head {
      center: @head.center.mirrored(),
      gaze: @head.gaze.mirrored(),
      top: @head.top.mirrored(),
    },
    left_foreleg: @right_foreleg.mirrored(),
    right_foreleg: @left_foreleg.mirrored(),
    left_hindleg: @right_hindleg.mirrored(),
    right_hindleg: @left_hindleg.mirrored(),
    tail: @tail.mirrored(),
  }
}

pub fn Skeleton.toward(self, other: Skeleton, share: F64) -> Skeleton {
  self + (other - self) * share
}
