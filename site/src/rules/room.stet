// The room, and what the cat lover has put in it.
import json { Json }
import ./piece_names { Name }
import ./pieces { Kind, Piece, Place, Setting, overlap }
import ./placing { fitted, is_as_near, is_on_grid }

// An id stays with its piece wherever that goes.
pub type PieceId = u32

// Names are kept apart from the pieces, so that the kitten can be given the pieces without them.
pub type Room {
  pub readonly pieces: Map<PieceId, Piece>,
  pub readonly names: Map<PieceId, Name> = Map(),
}
  // An id is used again once its piece has gone, so a name has to go with its piece.
  claim every id, _ in @names { @pieces.has(id) }
  claim every _, piece in @pieces { piece.is_inside() }
  // allow(slow-guard): A room holds a dozen pieces at most.
  claim every id, piece in @pieces {
    every other_id, other in @pieces { id == other_id or not overlap(piece, other) }
  }
  claim every kind in Kind.all { @pieces.count((_, piece) => piece.kind == kind) <= kind.most }

pub Room is Json

pub fn Room.new() -> Room { Room { pieces: Map() } }

pub fn Room.count(self, kind: Kind) -> Int { @pieces.count((_, piece) => piece.kind == kind) }

// Whether a piece could stand there. The piece that already has this id doesn't get in its way.
spec fn Room.fits(self, id: PieceId, piece: Piece) -> Bool {
  piece.is_inside()
    and @pieces.all((other_id, other) => other_id == id or not overlap(piece, other))
}

fn Room.pieces_except(self, id: PieceId) -> List<Piece> {
  @pieces.filter((other_id, _) => other_id != id).values()
}

fn Room.unused_id(self) -> PieceId {
  claim not @pieces.has(result)

  var id: PieceId = 0
  while @pieces.has(id) {
    invariant every lower in 0..id { @pieces.has(lower) }

    // The ids can't run out, since there are more of them than a Map can hold.
    proof pigeonhole(range_list(0, id + 1), lower => lower, @pieces.keys().map(key => Int(key)))
    id += 1
  }

  id
}

// Adds a piece as near to its place as it fits. Returns none if the room can't take another.
pub fn Room.add(edit self, piece: Piece) -> PieceId? {
  claim if result is some(id) {
    not (old @pieces).has(id)
      and @pieces.get(id) is some(added)
      and added == Piece { ..piece, place: added.place }
      and not @names.has(id)
      and changes_only(id, self, old self)
  } else {
    identical(self, old self)
  }

  claim every id, other in old @pieces { @pieces.get(id) == other }
  claim not @has_renamed(old self)
  claim if old @count(piece.kind) < piece.kind.most and old @fits(old @unused_id(), piece) {
    result is some(id) and @pieces.get(id) == piece
  }

  claim every place: Place {
    if old @count(piece.kind) < piece.kind.most
        and is_on_grid(place)
        and (old self).fits(old @unused_id(), Piece { ..piece, place }) {
      result is some(id) and is_as_near(@pieces[id].place, place, piece.place)
    }
  }

  if @count(piece.kind) >= piece.kind.most { return none }
  id = @unused_id()
  @pieces[id] = try fitted(piece, @pieces.values())
  id
}

// Moves a piece as near to a place as it fits. The others stay where they are.
pub fn Room.move(edit self, id: PieceId, goal: Place) {
  claim changes_only(id, self, old self) and identical(@names, old @names)
  claim @pieces.has(id) == (old @pieces).has(id)
  claim if (old @pieces).get(id) is some(piece) {
    @pieces[id] == Piece { ..piece, place: @pieces[id].place }
  }

  claim if (old @pieces).get(id) is some(piece) {
    every place: Place {
      if (place == goal or is_on_grid(place)) and (old self).fits(id, Piece { ..piece, place }) {
        is_as_near(@pieces[id].place, place, goal)
      }
    }
  }

  // It never ends up farther from where it was sent than it began.
  claim if (old @pieces).get(id) is some(piece) { is_as_near(@pieces[id].place, piece.place, goal) }

  piece = @pieces.get(id) else return
  moved = fitted(Piece { ..piece, place: goal }, @pieces_except(id)) else return

  // The search may have missed the place where it stands, such as a gap that only just holds it.
  if moved.place.squared_distance_to(goal) <= piece.place.squared_distance_to(goal) {
    @pieces[id] = moved
  }
}

pub fn Room.adjust(edit self, id: PieceId, setting: Setting) {
  claim changes_only(id, self, old self) and identical(@names, old @names)
  claim @pieces.get(id) == (old @pieces).get(id).map(piece => Piece { ..piece, setting })

  if edit @pieces.get(id) is some(piece) { piece.setting = setting }
}

pub fn Room.rename(edit self, id: PieceId, name: Name?) {
  claim changes_only(id, self, old self) and identical(@pieces, old @pieces)
  claim @names.get(id) == if @pieces.has(id) { name } else { none }
  claim @has_renamed(old self) == (@pieces.has(id) and name != (old @names).get(id))

  if not @pieces.has(id) { return }
  match name {
    some(given) => @names[id] = given
    none => _ = @names.swap_remove(id)
  }
}

// Whether a piece has been given a name, another or none. One that went with its piece doesn't
// count.
pub fn Room.has_renamed(self, earlier: Room) -> Bool {
  @pieces.any((id, _) => @names.get(id) != earlier.names.get(id))
}

pub fn Room.remove(edit self, id: PieceId) {
  claim changes_only(id, self, old self)
  claim not @pieces.has(id) and not @has_renamed(old self)

  _ = @names.swap_remove(id)
  _ = @pieces.swap_remove(id)
}

// Whether no other piece has come, gone, changed or been renamed.
spec fn changes_only(id: PieceId, after: Room, before: Room) -> Bool {
  every other: PieceId {
    other == id
      or (after.pieces.get(other) == before.pieces.get(other)
        and after.names.get(other) == before.names.get(other))
  }
}

// The room that a new kitten arrives in.
pub fn Room.furnished() -> Room {
  var room = Room()
  _ = room.add(Piece { kind: :sill, place: Place { x: 700, depth: 0 } })
  _ = room.add(Piece { kind: :radiator, place: Place { x: 190, depth: 0 } })
  _ = room.add(Piece { kind: :cushion, place: Place { x: 690, depth: 170 } })
  _ = room.add(Piece { kind: :basket, place: Place { x: 340, depth: 240 } })
  room
}
