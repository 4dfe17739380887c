// Where things in the room are on its picture, which is 960 by 540.
import browser
import ./brush { Pen }
import ../rules/beds { Bedding }
import ../rules/room { Piece, Place, Room, floor_piece_depth, room_width }
import ./camera { Point }

pub const width = F64(room_width)
pub const height = 540.0
pub const wall_foot = 340.0
pub const sill_height = 165.0
pub const window_top = 26.0
pub const radiator_height = 86.0

// We look down at the floor from an angle, so a step toward us is half a step down the picture.
pub const foreshortening = 0.5

// How many of a canvas's pixels there are to a unit of the picture.
pub fn zoom(pen: Pen) -> F64 { F64(pen.canvas.width) / width }

pub fn on_stage(x: F64, depth: F64, above: F64) -> Point {
  Point { x, y: wall_foot + depth * foreshortening - above }
}

pub fn foot_of(place: Place) -> Point { on_stage(F64(place.x), F64(place.depth), 0.0) }

// How high she is when she lies on a bed.
pub table lift(bedding: Bedding) -> F64 {
  :floor    => 0.0
  :sill     => sill_height
  :radiator => radiator_height
  :cushion  => 14.0
  :sweater  => 4.0
  :basket   => -10.0
}

pub data Box { left: F64, top: F64, width: F64, height: F64 }

// The part of the picture by which a piece is picked up.
pub fn handle_of(piece: Piece) -> Box {
  (above, below) = match piece.kind {
    :sill => (wall_foot - window_top + 8.0, 26.0 - sill_height)
    :radiator => (radiator_height + 16.0, 16.0)
    :basket => (70.0, 46.0)
    :cushion | :sweater => (44.0, 34.0)
  }

  (foot, span) = (foot_of(piece.place), F64(piece.kind.width))
  Box { left: foot.x - span / 2.0, top: foot.y - above, width: span, height: above + below }
}

// A tag is low on its piece, so that she isn't hidden, but above any piece that stands in front.
pub fn foot_of_tag(piece: Piece, room: Room, her_place: Place) -> Point {
  above = match piece.kind {
    :sill => sill_height - 30.0
    :radiator => 4.0
    :basket => -34.0
    :cushion | :sweater => if should_raise_tag(piece.place, room, her_place) { 6.0 } else { -22.0 }
  }

  on_stage(F64(piece.place.x), F64(piece.place.depth), above)
}

// An empty bed's tag makes way for a cat in front, unless it would meet the tag of a bed behind.
fn should_raise_tag(place: Place, room: Room, her_place: Place) -> Bool {
  is_behind_a_cat = is_just_behind(place, her_place)
    or room.pieces.any((_, other) => other.kind == :basket and is_just_behind(place, other.place))
  has_bed_behind =
    room.pieces.any((_, other) => other.kind.level == :floor and is_just_behind(other.place, place))
  place != her_place and is_behind_a_cat and not has_bed_behind
}

fn is_just_behind(back: Place, front: Place) -> Bool {
  (front.x - back.x).abs() < 190 and floor_piece_depth <= front.depth - back.depth < 190
}
