// The room, and what the cat lover has put in it. A unit is about a quarter of a centimeter.
import json { Json }
import unicode

pub const room_width = 960
pub const nearest_to_wall = 80
pub const room_depth = 330
pub const floor_piece_depth = 120

const search_step = 10

// `x` is measured from the left wall, and `depth` from the back wall.
pub data Place { x: Int, depth: Int } where 0 <= x <= room_width and 0 <= depth <= room_depth
pub Place is Json

pub fn Place.near(x: Int, depth: Int) -> Place {
  Place { x: x.clamp(0, room_width), depth: depth.clamp(0, room_depth) }
}

pub fn Place.distance_to(self, other: Place) -> F64 {
  F64(@x - other.x).hypot(F64(@depth - other.depth))
}

// It puts places in the same order as their distance does, and is exact.
pub fn Place.squared_distance_to(self, other: Place) -> Int {
  (@x - other.x) * (@x - other.x) + (@depth - other.depth) * (@depth - other.depth)
}

// Pieces only get in each other's way on the same level, so a radiator fits under a window.
pub type Level = high_on_wall | low_on_wall | floor

pub table Kind | label: Str           | level: Level  | width: Int | most: Int {
  radiator     | "Radiator"           | :low_on_wall  | 170        | 3
  sill         | "Windowsill"         | :high_on_wall | 200        | 3
  cushion      | "Cushion"            | :floor        | 180        | 3
  sweater      | "Old sweater"        | :floor        | 180        | 2
  basket       | "Marmalade's basket" | :floor        | 200        | 1
}

pub Kind is Json

// How far a radiator is turned up, or how much air a window lets in.
pub type Setting = off | low | high
pub Setting is Json

pub data Piece { kind: Kind, place: Place, setting: Setting = :low }
pub Piece is Json

fn Piece.is_inside(self) -> Bool {
  is_clear_of_side_walls = @kind.width / 2 <= @place.x <= room_width - @kind.width / 2
  is_clear_of_side_walls
    and (if @kind.level == :floor { @place.depth >= nearest_to_wall } else { @place.depth == 0 })
}

fn overlap(a: Piece, b: Piece) -> Bool {
  a.kind.level == b.kind.level
    and 2 * (a.place.x - b.place.x).abs() < a.kind.width + b.kind.width
    and (a.place.depth - b.place.depth).abs() < floor_piece_depth
}

pub type PieceId = u32

pub const longest_piece_name = 20

pub type Name = Text where 1 <= it.char_count() <= longest_piece_name

// The name that's meant by what was typed. A blank means none, and one that's too long is cut
// short.
pub fn piece_name_from(typed: Str) -> Name? {
  Name.of(unicode.trim(unicode.trim(typed).first_chars(longest_piece_name)))
}

// Names are kept apart from the pieces, so that the kitten can be given a room without them.
pub type Room {
  pub readonly pieces: Map<PieceId, Piece>,
  pub readonly names: Map<PieceId, Name> = Map(),
}
  // An id is used again once its piece has gone, so a name has to go with its piece.
  claim every id, _ in @names { @pieces.has(id) }
  claim every _, piece in @pieces { piece.is_inside() }
  // allow(slow-guard): A room holds a dozen pieces at most.
  claim every id, piece in @pieces {
    every other_id, other in @pieces { id == other_id or not overlap(piece, other) }
  }
  claim every kind in Kind.all { @pieces.count((_, piece) => piece.kind == kind) <= kind.most }

pub Room is Json

pub fn Room.new() -> Room { Room { pieces: Map() } }

pub fn Room.count(self, kind: Kind) -> Int { @pieces.count((_, piece) => piece.kind == kind) }

// The room as the kitten knows it. It has no names, and its pieces are numbered afresh by what and
// where they are, so the order in which they came can't even change how a sum is rounded.
pub fn Room.layout(self) -> Room {
  claim is_permutation(result.pieces.values(), @pieces.values()) and result.names.is_empty()
  claim every _, piece in result.pieces {
    any _, own in @pieces { own == piece }
  }

  claim every _, own in @pieces {
    any _, piece in result.pieces { own == piece }
  }

  listed = in_order(@pieces.values())
  prove every kind in Kind.all { listed.count(piece => piece.kind == kind) <= kind.most } by {
    prove @pieces.values().count(piece => piece.kind == kind) == @count(kind)
  }

  room_of(listed)
}

fn in_order(pieces: [Piece]) -> List<Piece> { pieces.sorted_by(piece => piece.rank()) }

// No two different pieces have the same rank.
fn Piece.rank(self) -> (Int, Int, Int, Int) { (Int(@kind), @place.x, @place.depth, Int(@setting)) }

fn room_of(listed: [Piece]) -> Room {
  proved require every piece in listed { piece.is_inside() }
  proved require every i, a in listed {
    every j, b in listed { i == j or not overlap(a, b) }
  }

  proved require every kind in Kind.all { listed.count(piece => piece.kind == kind) <= kind.most }
  claim result.pieces.values() == listed and result.names.is_empty()

  var pieces = Map<PieceId, Piece>()
  for i, piece in listed {
    invariant pieces.values() == listed[..i]
    invariant every id, placed in pieces { id < i and placed == listed[id] }

    pieces[u32(i)] = piece
  }

  Room { pieces }
}

pub proof fn the_same_pieces_have_one_layout(one: Room, other: Room) {
  require is_permutation(one.pieces.values(), other.pieces.values())
  claim identical(one.layout(), other.layout())
}

pub data Tag { words: Text, number: Int? = none }

pub fn Tag.text(self) -> Text {
  if @number is some(number) { "{@words} {number}" } else { @words }
}

// What tells a piece apart: its name, or else a number if there are several of its kind.
pub fn Room.tag_of(self, id: PieceId) -> Tag? {
  claim if @names.get(id) is some(name) { result?.text() == name }
  claim (result is not none)
    == (@names.has(id) or (@pieces.get(id) is some(piece) and @count(piece.kind) > 1))

  if @names.get(id) is some(name) { return Tag { words: name } }
  kind = (try @pieces.get(id)).kind
  if @count(kind) == 1 { return none }
  number = @pieces.count((other_id, other) => other.kind == kind and other_id <= id)
  Tag { words: kind.label, number }
}

pub fn Room.label_of(self, id: PieceId) -> Text? {
  @tag_of(id)?.text() else (try @pieces.get(id)).kind.label
}

// Whether a piece could stand there. The piece that already has this id doesn't get in its way.
fn Room.fits(self, id: PieceId, piece: Piece) -> Bool {
  piece.is_inside()
    and @pieces.all((other_id, other) => other_id == id or not overlap(piece, other))
}

// Whether there's a cushion's worth of floor there, with nothing on it.
pub spec fn Room.is_clear_at(self, place: Place) -> Bool {
  every _, piece in @pieces { not overlap(Piece { kind: :cushion, place }, piece) }
}

// The piece, moved no farther than it has to be to fit. It's none if there's no space anywhere.
fn Room.fitted(self, id: PieceId, piece: Piece) -> Piece? {
  claim if result is some(moved) {
    @fits(id, moved) and moved == Piece { ..piece, place: moved.place }
  }

  claim if @fits(id, piece) { result == piece }
  claim every place: Place {
    if is_on_grid(place) and @fits(id, Piece { ..piece, place }) {
      result is some(moved) and is_as_near(moved.place, place, piece.place)
    }
  }

  if @fits(id, piece) { return piece }
  places = grid().filter(place => @fits(id, Piece { ..piece, place }))
  Piece { ..piece, place: try places.min_by(place => place.squared_distance_to(piece.place)) }
}

// Whether `a` is at least as near to the goal as `b` is.
spec fn is_as_near(a: Place, b: Place, goal: Place) -> Bool {
  (a.x - goal.x) * (a.x - goal.x) + (a.depth - goal.depth) * (a.depth - goal.depth)
    <= (b.x - goal.x) * (b.x - goal.x) + (b.depth - goal.depth) * (b.depth - goal.depth)
}

// The search for space tries only these places.
spec fn is_on_grid(place: Place) -> Bool { place.x % 10 == 0 and place.depth % 10 == 0 }

fn grid() -> List<Place> {
  claim every place: Place { result.has(place) == is_on_grid(place) }

  var places = List<Place>()
  for column in 0..room_width / search_step + 1 {
    x = column * search_step
    for row in 0..room_depth / search_step + 1 {
      invariant every place: Place {
        places.has(place)
          == (is_on_grid(place) and (place.x < x or (place.x == x and place.depth < 10 * row)))
      }

      places.push(Place { x, depth: row * search_step })
    }
  }

  places
}

fn Room.unused_id(self) -> PieceId {
  claim not @pieces.has(result)

  var id: PieceId = 0
  while @pieces.has(id) {
    invariant every lower in 0..id { @pieces.has(lower) }

    // The ids can't run out, since there are more of them than a Map can hold.
    proof pigeonhole(range_list(0, id + 1), lower => lower, @pieces.keys().map(key => Int(key)))
    id += 1
  }

  id
}

// The clear stretch of floor that's nearest to the middle of the room, unless it's all covered.
pub fn Room.clear_floor(self) -> Place? {
  claim if result is some(place) { @is_clear_at(place) } else { not @pieces.is_empty() }
  claim every place: Place {
    if is_on_grid(place) and Piece { kind: :cushion, place }.is_inside() and @is_clear_at(place) {
      result is not none
    }
  }

  middle = Place { x: room_width / 2, depth: 200 }
  @fitted(@unused_id(), Piece { kind: :cushion, place: middle })?.place
}

// Adds a piece as near to its place as it fits. Returns none if the room can't take another.
pub fn Room.add(edit self, piece: Piece) -> PieceId? {
  claim if result is some(id) {
    not (old @pieces).has(id)
      and @pieces.get(id) is some(added)
      and added == Piece { ..piece, place: added.place }
      and not @names.has(id)
      and changes_only(id, self, old self)
  } else {
    identical(self, old self)
  }

  claim every id, other in old @pieces { @pieces.get(id) == other }
  claim not @has_renamed(old self)
  claim if old @count(piece.kind) < piece.kind.most and old @fits(old @unused_id(), piece) {
    result is some(id) and @pieces.get(id) == piece
  }

  claim every place: Place {
    if old @count(piece.kind) < piece.kind.most
        and is_on_grid(place)
        and (old self).fits(old @unused_id(), Piece { ..piece, place }) {
      result is some(id) and is_as_near(@pieces[id].place, place, piece.place)
    }
  }

  if @count(piece.kind) >= piece.kind.most { return none }
  id = @unused_id()
  @pieces[id] = try @fitted(id, piece)
  id
}

// Moves a piece as near to a place as it fits. The others stay where they are.
pub fn Room.move(edit self, id: PieceId, goal: Place) {
  claim changes_only(id, self, old self) and identical(@names, old @names)
  claim @pieces.has(id) == (old @pieces).has(id)
  claim if (old @pieces).get(id) is some(piece) {
    @pieces[id] == Piece { ..piece, place: @pieces[id].place }
  }

  claim if (old @pieces).get(id) is some(piece) {
    every place: Place {
      if (place == goal or is_on_grid(place)) and (old self).fits(id, Piece { ..piece, place }) {
        is_as_near(@pieces[id].place, place, goal)
      }
    }
  }

  // It never ends up farther from where it was sent than it began.
  claim if (old @pieces).get(id) is some(piece) { is_as_near(@pieces[id].place, piece.place, goal) }

  piece = @pieces.get(id) else return
  moved = @fitted(id, Piece { ..piece, place: goal }) else return

  // The search may have missed the place where it stands, such as a gap that only just holds it.
  if moved.place.squared_distance_to(goal) <= piece.place.squared_distance_to(goal) {
    @pieces[id] = moved
  }
}

pub fn Room.adjust(edit self, id: PieceId, setting: Setting) {
  claim changes_only(id, self, old self) and identical(@names, old @names)
  claim @pieces.get(id) == (old @pieces).get(id).map(piece => Piece { ..piece, setting })

  if edit @pieces.get(id) is some(piece) { piece.setting = setting }
}

pub fn Room.rename(edit self, id: PieceId, name: Name?) {
  claim changes_only(id, self, old self) and identical(@pieces, old @pieces)
  claim @names.get(id) == if @pieces.has(id) { name } else { none }
  claim @has_renamed(old self) == (@pieces.has(id) and name != (old @names).get(id))

  if not @pieces.has(id) { return }
  match name {
    some(given) => @names[id] = given
    none => _ = @names.swap_remove(id)
  }
}

// Whether a piece has been given a name, another or none. One that went with its piece doesn't
// count.
pub fn Room.has_renamed(self, earlier: Room) -> Bool {
  @pieces.any((id, _) => @names.get(id) != earlier.names.get(id))
}

pub fn Room.remove(edit self, id: PieceId) {
  claim changes_only(id, self, old self)
  claim not @pieces.has(id) and not @has_renamed(old self)

  _ = @names.swap_remove(id)
  _ = @pieces.swap_remove(id)
}

// Whether no other piece has come, gone, changed or been renamed.
spec fn changes_only(id: PieceId, after: Room, before: Room) -> Bool {
  every other: PieceId {
    other == id
      or (after.pieces.get(other) == before.pieces.get(other)
        and after.names.get(other) == before.names.get(other))
  }
}

// The room that a new kitten arrives in.
pub fn Room.furnished() -> Room {
  var room = Room()
  _ = room.add(Piece { kind: :sill, place: Place { x: 700, depth: 0 } })
  _ = room.add(Piece { kind: :radiator, place: Place { x: 190, depth: 0 } })
  _ = room.add(Piece { kind: :cushion, place: Place { x: 690, depth: 170 } })
  _ = room.add(Piece { kind: :basket, place: Place { x: 340, depth: 240 } })
  room
}
