// How she gets from one bed to the next: she stands up, trots over, turns round and lies down.
// This is only for the eye, and has no effect on her coat.
import math { pi }
import ../rules/beds { Bed }
import ../rules/choice { Nap }
import ./poses { lying_down, standing, walking }
import ./skeleton { Skeleton }
import ./vector { ramp }

// These are all for one second.
const pace = 560.0
const leap = 800.0
const turning = 13.0
const strides = 19.0
const rising = 4.5
const settling = 3.0

// She jumps when she's this near to a high bed, and comes down when she's this far from one.
const jumping_distance = 130.0

// `nap` is the one that she's taking, or took last. `turn` goes from 0 when she faces right to -pi
// when she faces left, so she always turns toward us. `lying` goes from 0 on her feet to 1 asleep.
pub data Walker {
  nap: Nap,
  x: F64,
  depth: F64,
  height: F64,
  turn: F64,
  lying: F64,
  stride: F64 = 0.0,
}

pub fn Walker.asleep_in(nap: Nap, height: F64) -> Walker {
  place = nap.bed.place
  Walker {
    nap,
    x: F64(place.x),
    depth: F64(place.depth),
    height,
    turn: resting_turn(nap),
    lying: 1.0,
  }
}

fn resting_turn(nap: Nap) -> F64 {
  if nap.bed.wall_flank() == :left { 0.0 } else { -pi }
}

fn approach(value: F64, goal: F64, step: F64) -> F64 {
  if (goal - value).abs() <= step { goal } else { value + step.copysign(goal - value) }
}

// Whether it's the same piece of furniture, wherever that has been moved to. An id is used again
// once its piece has gone, and so may have passed to another kind.
fn is_same_piece(one: Bed, other: Bed) -> Bool {
  one.piece == other.piece and one.bedding == other.bedding
}

// Moves her on toward a nap, whose bed is at this height. The nap may change at any moment.
pub fn Walker.advance(edit self, nap: Nap, height: F64, seconds: F64) {
  (x, depth) = (F64(nap.bed.place.x), F64(nap.bed.place.depth))
  is_in_bed = is_same_piece(@nap.bed, nap.bed)

  // If her bed is moved while she's in it, she rides along.
  if @lying > 0.0 and is_in_bed and nap.bed.piece is not none { (@x, @depth) = (x, depth) }

  has_arrived = (@x, @depth, @height) == (x, depth, height)
  is_as_wanted = has_arrived and @nap.pose == nap.pose and @turn == resting_turn(nap)
  if @lying > 0.0 and not is_as_wanted {
    @lying = approach(@lying, 0.0, rising * seconds)
  } else if not has_arrived {
    @trot(x, depth, height, seconds)
  } else {
    @nap = nap
    @stride = 0.0
    @turn = approach(@turn, resting_turn(nap), turning * seconds)
    if @turn == resting_turn(nap) { @lying = approach(@lying, 1.0, settling * seconds) }
  }
}

fn Walker.trot(edit self, x: F64, depth: F64, height: F64, seconds: F64) {
  (across, toward_us) = (x - @x, depth - @depth)
  distance = across.hypot(toward_us)
  @height =
    approach(@height, if distance < jumping_distance { height } else { 0.0 }, leap * seconds)
  @stride += strides * seconds
  if distance <= pace * seconds {
    (@x, @depth) = (x, depth)
    return
  }

  @turn = approach(@turn, -max(toward_us, 0.001).atan2(across), turning * seconds)
  @x += across * pace * seconds / distance
  @depth += toward_us * pace * seconds / distance
}

pub fn Walker.is_asleep(self) -> Bool { @lying == 1.0 }

pub fn Walker.skeleton(self) -> Skeleton {
  if @lying > 0.0 {
    return lying_down(@nap.pose, @nap.bed.wall_flank(), ramp(@lying, 0.0, 1.0))
  }

  if @stride > 0.0 { walking(@stride) } else { standing }
}
