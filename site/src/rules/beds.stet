// The places where she can sleep, and the poses that she sleeps in.
import json { Json }
import ./pigment { Temperature }
import ./pieces { Kind, Piece, Place, Setting, room_width }
import ./piece_names { Name }
import ./room { PieceId, Room }
import ./placing { clear_floor, is_clear_at }
import ./tags { label_of }

// `softness` adds to her comfort, and `snugness` is how much warmer than the air the bed feels.
pub table Bedding | label: Str           | phrase: Str          | softness: Int | snugness: Int {
  floor           | "Bare floor"         | "on the bare floor"  | 0             | -10
  radiator        | "Radiator"           | "on the radiator"    | 12            | -10
  sill            | "Windowsill"         | "on the windowsill"  | 14            | 0
  cushion         | "Cushion"            | "on the cushion"     | 30            | 30
  sweater         | "Old sweater"        | "in the old sweater" | 26            | 70
  basket          | "Marmalade's basket" | "beside Marmalade"   | 16            | 60
}

pub Bedding is Json

// `snugness` is how much warmer she feels for lying that way.
pub table Pose | label: Str       | snugness: Int {
  curl         | "curled up"      | 45
  loaf         | "in a loaf"      | 15
  sprawl       | "stretched out"  | -15
  belly_up     | "belly up"       | -45
  snuggle      | "snuggled close" | 10
}

pub Pose is Json

pub type Side = left | right
pub Side is Json

pub fn Side.other(self) -> Side {
  if self == :left { :right } else { :left }
}

// A bed as the kitten knows it, by what and where it is. All that decides her nap and her warmth
// takes one of these, so none of it can go by a piece's id.
pub data Berth { bedding: Bedding, place: Place, setting: Setting = :off }

// She lies facing the middle of the room, so that she can keep an eye on it. That turns the same
// flank to the back wall whenever she uses this bed, unless she has rolled onto her back.
pub fn Berth.wall_flank(self) -> Side {
  if @place.x <= room_width / 2 { :left } else { :right }
}

// A bed as the page and her diary know it: a berth, with the id that its piece has in the room. The
// bare floor is the one bed that isn't a piece of furniture.
pub data Bed { piece: PieceId?, bedding: Bedding, place: Place, setting: Setting = :off }
pub Bed is Json

pub fn Bed.berth(self) -> Berth {
  Berth { bedding: @bedding, place: @place, setting: @setting }
}

pub fn Bed.wall_flank(self) -> Side { @berth().wall_flank() }

fn Berth.with_id(self, piece: PieceId?) -> Bed {
  claim result.piece == piece and result.berth() == self
  claim (result.bedding, result.place, result.setting) == (@bedding, @place, @setting)

  Bed { piece, bedding: @bedding, place: @place, setting: @setting }
}

// The room's bed that this is.
pub fn Berth.found_in(self, room: Room) -> Bed {
  proved require (@bedding == :floor and is_clear_at(@place, room.pieces.values()))
    or any _, piece in room.pieces { self == berth_of(piece) }
  claim result.berth() == self
  claim if result.piece is some(id) {
    room.pieces.get(id) is some(piece) and result == bed_in(id, piece)
  } else {
    result.bedding == :floor and is_clear_at(result.place, room.pieces.values())
  }

  for id, piece in room.pieces {
    if berth_of(piece) == self { return bed_in(id, piece) }
  }

  @with_id(none)
}

pub fn Bed.name_in(self, room: Room) -> Name? { room.names.get(try @piece) }

// Such as "on the cushion (Velvet)".
pub fn Bed.phrase(self, name: Name?) -> Text {
  if name is some(given) { "{@bedding.phrase} ({given})" } else { @bedding.phrase }
}

pub fn Bed.label_in(self, room: Room) -> Text {
  id = @piece else return @bedding.label
  label_of(room, id) else @bedding.label
}

pub table suits(bedding: Bedding, pose: Pose) -> Bool {
  :basket  | :snuggle  => true
  :basket  | _         => false
  _        | :snuggle  => false
  :sweater | :belly_up => false
  _        | _         => true
}

pub table bedding_of(kind: Kind) -> Bedding {
  :radiator => :radiator
  :sill     => :sill
  :cushion  => :cushion
  :sweater  => :sweater
  :basket   => :basket
}

pub fn berth_of(piece: Piece) -> Berth {
  claim result.bedding.label == piece.kind.label
  claim result.place == piece.place and result.setting == piece.setting

  Berth { bedding: bedding_of(piece.kind), place: piece.place, setting: piece.setting }
}

pub fn bed_in(id: PieceId, piece: Piece) -> Bed {
  claim result.piece == id and result.bedding.label == piece.kind.label
  claim result.place == piece.place and result.setting == piece.setting

  berth_of(piece).with_id(id)
}

pub fn bare_floor(pieces: [Piece]) -> Berth? {
  claim result?.place == clear_floor(pieces)

  Berth { bedding: :floor, place: try clear_floor(pieces) }
}

// In the order of the bars under the room.
pub fn beds_in(room: Room) -> List<Bed> {
  spec bare = bare_floor(room.pieces.values())?.with_id(none)
  claim result.size > 0
  claim if bare is some(floor) { result.has(floor) }
  claim every id, piece in room.pieces { result.has(bed_in(id, piece)) }
  claim every bed in result {
    bed == bare or any id, piece in room.pieces { bed == bed_in(id, piece) }
  }

  var beds = List<Bed>()
  if bare_floor(room.pieces.values()) is some(floor) { beds.push(floor.with_id(none)) }
  for id, piece in room.pieces { beds.push(bed_in(id, piece)) }
  beds
}

// The temperature of a radiator's top, unless it's off.
pub table radiator_temperature(setting: Setting) -> Temperature? {
  :off  => none
  :low  => 350
  :high => 420
}
