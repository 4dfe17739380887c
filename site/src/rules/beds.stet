// The places where she can sleep, and the poses that she sleeps in.
import json { Json }
import ./pigment { Temperature }
import ./pieces { Kind, Piece, Place, Setting, room_width }
import ./piece_names { Name }
import ./room { PieceId, Room }
import ./placing { clear_floor, is_clear_at }
import ./tags { label_of }

// `softness` adds to her comfort, and `snugness` is how much warmer than the air the bed feels.
pub table Bedding | label: Str           | phrase: Str          | softness: Int | snugness: Int {
  floor           | "Bare floor"         | "on the bare floor"  | 0             | -10
  radiator        | "Radiator"           | "on the radiator"    | 12            | -10
  sill            | "Windowsill"         | "on the windowsill"  | 14            | 0
  cushion         | "Cushion"            | "on the cushion"     | 30            | 30
  sweater         | "Old sweater"        | "in the old sweater" | 26            | 70
  basket          | "Marmalade's basket" | "beside Marmalade"   | 16            | 60
}

pub Bedding is Json

// `snugness` is how much warmer she feels for lying that way.
pub table Pose | label: Str       | snugness: Int {
  curl         | "curled up"      | 45
  loaf         | "in a loaf"      | 15
  sprawl       | "stretched out"  | -15
  belly_up     | "belly up"       | -45
  snuggle      | "snuggled close" | 10
}

pub Pose is Json

pub type Side = left | right
pub Side is Json

pub fn Side.other(self) -> Side {
  if self == :left { :right } else { :left }
}

// The bare floor is the one bed that isn't a piece of furniture.
pub data Bed { piece: PieceId?, bedding: Bedding, place: Place, setting: Setting = :off }
pub Bed is Json

// She lies facing the middle of the room, so that she can keep an eye on it. That turns the same
// flank to the back wall whenever she uses this bed, unless she has rolled onto her back.
pub fn Bed.wall_flank(self) -> Side {
  if @place.x <= room_width / 2 { :left } else { :right }
}

// Whether it's the same piece of furniture, wherever that has been moved to.
pub fn Bed.is_same_as(self, other: Bed) -> Bool {
  @piece == other.piece and @bedding == other.bedding
}

// A bed of the room's layout, under the id that its piece has in the room itself.
pub fn Bed.found_in(self, room: Room) -> Bed {
  spec layout = room.layout()
  proved require self == bare_floor(layout)
    or any id, piece in layout.pieces { self == bed_in(id, piece) }
  claim result == Bed { ..self, piece: result.piece }
  claim if result.piece is some(id) {
    room.pieces.get(id) is some(piece) and result == bed_in(id, piece)
  } else {
    result.bedding == :floor and is_clear_at(result.place, room.pieces.values())
  }

  for id, piece in room.pieces {
    if bed_in(id, piece) == Bed { ..self, piece: id } { return bed_in(id, piece) }
  }

  self
}

pub fn Bed.name_in(self, room: Room) -> Name? { room.names.get(try @piece) }

// Such as "on the cushion (Velvet)".
pub fn Bed.phrase(self, name: Name?) -> Text {
  if name is some(given) { "{@bedding.phrase} ({given})" } else { @bedding.phrase }
}

pub fn Bed.label_in(self, room: Room) -> Text {
  id = @piece else return @bedding.label
  label_of(room, id) else @bedding.label
}

pub table suits(bedding: Bedding, pose: Pose) -> Bool {
  :basket  | :snuggle  => true
  :basket  | _         => false
  _        | :snuggle  => false
  :sweater | :belly_up => false
  _        | _         => true
}

table bedding_of(kind: Kind) -> Bedding {
  :radiator => :radiator
  :sill     => :sill
  :cushion  => :cushion
  :sweater  => :sweater
  :basket   => :basket
}

pub fn bed_in(id: PieceId, piece: Piece) -> Bed {
  claim result.piece == id and result.bedding.label == piece.kind.label
  claim result.place == piece.place and result.setting == piece.setting

  Bed { piece: id, bedding: bedding_of(piece.kind), place: piece.place, setting: piece.setting }
}

// Where the pieces that make that kind of bed stand.
pub fn places_of(bedding: Bedding, room: Room) -> List<Place> {
  room.pieces.values().filter(piece => bedding_of(piece.kind) == bedding).map(piece => piece.place)
}

pub fn bare_floor(room: Room) -> Bed? {
  claim result?.place == clear_floor(room.pieces.values())

  Bed { piece: none, bedding: :floor, place: try clear_floor(room.pieces.values()) }
}

pub fn beds_in(room: Room) -> List<Bed> {
  claim result.size > 0
  claim if bare_floor(room) is some(floor) { result.has(floor) }
  claim every id, piece in room.pieces { result.has(bed_in(id, piece)) }
  claim every bed in result {
    bed == bare_floor(room) or any id, piece in room.pieces { bed == bed_in(id, piece) }
  }

  var beds = List<Bed>()
  if bare_floor(room) is some(floor) { beds.push(floor) }
  for id, piece in room.pieces { beds.push(bed_in(id, piece)) }
  beds
}

// The temperature of a radiator's top, unless it's off.
pub table radiator_temperature(setting: Setting) -> Temperature? {
  :off  => none
  :low  => 350
  :high => 420
}
