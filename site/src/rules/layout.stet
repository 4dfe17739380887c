// The room as the kitten knows it, which has neither the pieces' ids nor their names.
import ./beds { Bedding, Berth, bare_floor, bedding_of, berth_of }
import ./pieces { Piece, Place }
import ./room { Room }

// The pieces are in order of what and where they are, so the order in which they came can't even
// change how a sum is rounded.
pub type Layout { pub readonly pieces: List<Piece> }
  // No Map holds more. The proof that a day always comes to an end needs some such limit.
  claim @pieces.size <= u32.max_value()

pub fn Layout.of(room: Room) -> Layout {
  claim is_permutation(result.pieces, room.pieces.values())
  claim every piece in result.pieces {
    any _, own in room.pieces { own == piece }
  }

  claim every _, own in room.pieces { result.pieces.has(own) }

  Layout { pieces: room.pieces.values().sorted_by(piece => rank(piece)) }
}

// No two different pieces have the same rank.
fn rank(piece: Piece) -> (Int, Int, Int, Int) {
  (Int(piece.kind), piece.place.x, piece.place.depth, Int(piece.setting))
}

pub proof fn the_same_pieces_have_one_layout(one: Room, other: Room) {
  require is_permutation(one.pieces.values(), other.pieces.values())
  claim identical(Layout.of(one), Layout.of(other))
}

// Everywhere that she could sleep.
pub fn Layout.berths(self) -> List<Berth> {
  claim result.size > 0
  claim if bare_floor(@pieces) is some(floor) { result.has(floor) }
  claim every piece in @pieces { result.has(berth_of(piece)) }
  claim every berth in result {
    berth == bare_floor(@pieces) or any piece in @pieces { berth == berth_of(piece) }
  }

  var berths = List<Berth>()
  if bare_floor(@pieces) is some(floor) { berths.push(floor) }
  for piece in @pieces { berths.push(berth_of(piece)) }
  berths
}

// Where the pieces that make that kind of bed stand, from left to right and then from the back.
pub fn Layout.places_of(self, bedding: Bedding) -> List<Place> {
  @pieces.filter(piece => bedding_of(piece.kind) == bedding).map(piece => piece.place)
}
