// Where things in the room are on its picture, which is 960 by 540.
import browser
import ./brush { Pen }
import ../rules/beds { Bedding }
import ../rules/pieces { Kind, Piece, Place, floor_piece_depth, room_width }
import ../rules/room { Room }
import ./camera { Point }

pub const width = F64(room_width)
pub const height = 540.0
pub const wall_foot = 340.0
pub const sill_height = 165.0
pub const window_top = 26.0
pub const radiator_height = 86.0

// We look down at the floor from an angle, so a step toward us is half a step down the picture.
pub const foreshortening = 0.5

// How many of a canvas's pixels there are to a unit of the picture.
pub fn zoom(pen: Pen) -> F64 { F64(pen.canvas.width) / width }

pub fn on_stage(x: F64, depth: F64, above: F64) -> Point {
  Point { x, y: wall_foot + depth * foreshortening - above }
}

pub fn foot_of(place: Place) -> Point { on_stage(F64(place.x), F64(place.depth), 0.0) }

// How high she is when she lies on a bed.
pub table lift(bedding: Bedding) -> F64 {
  :floor    => 0.0
  :sill     => sill_height
  :radiator => radiator_height
  :cushion  => 14.0
  :sweater  => 4.0
  :basket   => -10.0
}

pub data Box { left: F64, top: F64, width: F64, height: F64 }

// The part of the picture by which a piece is picked up.
pub fn handle_of(piece: Piece) -> Box {
  (above, below) = match piece.kind {
    :sill => (wall_foot - window_top + 8.0, 26.0 - sill_height)
    :radiator => (radiator_height + 16.0, 16.0)
    :basket => (70.0, 46.0)
    :cushion | :sweater => (44.0, 34.0)
  }

  (foot, span) = (foot_of(piece.place), F64(piece.kind.width))
  Box { left: foot.x - span / 2.0, top: foot.y - above, width: span, height: above + below }
}

// How far a tag's foot is above its piece's. It's low on the piece, so that she isn't hidden, but
// above any piece that stands in front.
//
// These lifts and the size of a tag have to agree. The nearest that two tags' feet come is 38
// units, between a radiator's and the raised one of a bed that's pushed up to it. So views/room.css
// limits a tag's type to 3.35cqw, which keeps the tag under 3.9% of the picture's width, or 37.4
// units. stage.tests checks that no two feet are nearer than that 0.039.
table tag_lift(kind: Kind) -> F64 {
  :sill                => sill_height - 30.0
  :radiator            => 4.0
  :basket              => -34.0
  :cushion or :sweater => -22.0
}

// It's as high as a bed's tag can go and still be clear of a radiator's.
const raised_tag_lift = 6.0

// Two beds that are this far apart across the room are side by side, even the widest two.
const side_by_side = (Kind.basket.width + Kind.cushion.width) / 2

// From this much farther forward, a cat no longer reaches up to a bed's tag. It has to be at least
// 155, or a raised tag could meet that of a basket behind it.
const well_in_front = 190

pub fn foot_of_tag(piece: Piece, room: Room, her_place: Place) -> Point {
  is_raised = piece.kind is :cushion | :sweater and should_raise_tag(piece.place, room, her_place)
  above = if is_raised { raised_tag_lift } else { tag_lift(piece.kind) }
  on_stage(F64(piece.place.x), F64(piece.place.depth), above)
}

// An empty bed's tag makes way for a cat in front, unless it would meet the tag of a bed behind.
fn should_raise_tag(place: Place, room: Room, her_place: Place) -> Bool {
  is_behind_a_cat = is_just_behind(place, her_place)
    or room.pieces.any((_, other) => other.kind == :basket and is_just_behind(place, other.place))
  has_bed_behind =
    room.pieces.any((_, other) => other.kind.level == :floor and is_just_behind(other.place, place))
  place != her_place and is_behind_a_cat and not has_bed_behind
}

fn is_just_behind(back: Place, front: Place) -> Bool {
  (front.x - back.x).abs() < side_by_side
    and floor_piece_depth <= front.depth - back.depth < well_in_front
}
