// The two cats, as they appear in the room.
import browser
import math { pi }
import ../rules/choice { Nap }
import ./wall_picture { WallPicture }
import ./colors { rgb }
import ../body/marmalade
import ../body/skeleton { Skeleton }
import ../body/walker { Walker }
import ../rules/beds { Berth, Side }
import ../rules/calendar { Day, winter_days }
import ../rules/papers { CatId }
import ../rules/sweater { Sweater }
import ../rules/winter { Winter }
import ./brush { Pen, line, shadow, shape }
import ./camera { Camera, Point }
import ./cat { Model }
import ./looks
import ./sprite { Sprite, tilt }
import ./stage { foot_of, lift, on_stage }

// The units of the picture that a centimeter of her takes up, when she arrives and by the spring.
const kitten_scale = 3.7
const grown_scale = 4.3

data Appearance { skeleton: Skeleton, cat: CatId, day: Day, sweater: Sweater? }

pub type Cast { kitten: Sprite<Appearance>, marmalade: Sprite<Side>, pub picture: WallPicture }

pub fn Cast.new() -> Cast {
  Cast { kitten: Sprite.new(), marmalade: Sprite.new(), picture: WallPicture() }
}

pub fn Cast.paint_kitten(
  edit self,
  pen: Pen,
  walker: Walker,
  winter: Winter,
  sweater: Sweater?,
  seconds: F64,
) {
  (skeleton, day) = (walker.skeleton(), winter.day())
  @kitten.refresh(
    Appearance { skeleton, cat: winter.id(), day, sweater },
    walker.turn,
    grown_scale * stage.zoom(pen),
    () => Model {
      skeleton,
      tufts: looks.dressed(looks.fur(winter.coat, day), sweater),
      eyes: if walker.is_asleep() { :shut } else { :open },
    },
  )

  foot = on_stage(walker.x, walker.depth, walker.height)
  scale = kitten_scale + (grown_scale - kitten_scale) * F64(day) / F64(winter_days)
  shadow(pen, foot.x, foot.y + 2.0, 19.0 * scale, 5.0 * scale)
  @kitten.stamp(pen, foot, scale, (seconds * 2.6).sin())
  if walker.is_asleep() { paint_dreams(pen, foot, walker.nap, seconds) }
}

// Little z's drift up from her head, or hearts if she's snuggled up to Marmalade.
fn paint_dreams(pen: Pen, foot: Point, nap: Nap, seconds: F64) {
  ahead = if nap.bed.wall_flank() == :left { 1.0 } else { -1.0 }
  for dream in 0..3 {
    age = (seconds * 0.3 + F64(dream) / 3.0).floor_mod(1.0)
    (x, y) = (foot.x + ahead * (72.0 + 22.0 * age), foot.y - 56.0 - 46.0 * age)
    opacity = 3.4 * age * (1.0 - age)
    if nap.pose == :snuggle {
      shape(
        pen,
        "M {x} {y} c -12 -8 -4 -14 0 -8 c 4 -6 12 0 0 8",
        rgb(255, 170, 170).faded(opacity),
      )
    } else {
      line(pen, "M {x} {y} h 7 l -7 8 h 7", rgb(255, 248, 232).faded(opacity), 1.8)
    }
  }
}

pub fn Cast.paint_marmalade(edit self, pen: Pen, basket: Berth, seconds: F64) {
  side = basket.wall_flank()
  turn = if side == :left { 0.0 } else { -pi }
  @marmalade.refresh(side, turn, grown_scale * stage.zoom(pen) * marmalade.size, () => Model {
    skeleton: marmalade.skeleton(side),
    tufts: looks.ginger(),
    eyes: :shut,
  })

  her_place = foot_of(basket.place) - Point { x: 0.0, y: lift(:basket) }
  foot = Camera(turn, tilt, her_place, kitten_scale).project(marmalade.offset(side))
  @marmalade.stamp(pen, foot, kitten_scale * marmalade.size, (seconds * 1.7).sin())
}
