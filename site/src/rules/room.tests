import ./samples { piece_at }

test "a radiator fits under a window, but slides aside for another radiator" {
  var room = Room()
  expect room.add(piece_at(:sill, 400)) == 0
  expect room.add(piece_at(:radiator, 400)) == 1
  expect room.add(piece_at(:radiator, 410)) == 2
  expect room.pieces.values().map(piece => piece.place.x) == [400, 400, 570]
}

test "a piece that's pushed through a wall stops at it" {
  var room = Room()
  id = room.add(piece_at(:cushion, 400, depth: 200)) else panic("the room is empty")
  room.move(id, Place.near(-500, -500))
  expect room.pieces.get(id)?.place == Place { x: 90, depth: 80 }
}

test "there's only one Marmalade, who can leave and come back" {
  var room = Room()
  expect room.add(piece_at(:basket, 200, depth: 200)) == 0
  expect room.add(piece_at(:basket, 600, depth: 200)) is none
  room.remove(0)
  expect room.add(piece_at(:basket, 600, depth: 200)) == 0
}

test "a window is refused when the gaps that are left are too narrow" {
  var room = Room()
  _ = room.add(piece_at(:sill, 290))
  _ = room.add(piece_at(:sill, 670))
  expect room.add(piece_at(:sill, 480)) is none
  expect room.count(:sill) == 2
}

// A Room's saved form, with none of its rules.
data Saved { pieces: Map<PieceId, Piece> }
Saved is Json

// The pieces all stand well clear of each other.
fn saved_room(kind: Kind, count: Int) -> Text {
  depth = if kind.level == :floor { 200 } else { 0 }
  pieces = List.filled_by(count, i => piece_at(kind, 120 + 240 * i, depth: depth))
  json.encode(Saved { pieces: Map.of(pieces, piece => (u32(piece.place.x), piece)) })
}

test "a saved room loads with as many of a kind as it may have, and not with one more" {
  (kind, most) =
    each((Kind.radiator, 3), (Kind.sill, 3), (Kind.cushion, 3), (Kind.sweater, 2), (Kind.basket, 1))
  expect json.decode<Room>(saved_room(kind, most)).count(kind) == most
  expect json.try_decode<Room>(saved_room(kind, most + 1)) is none
}

test "a piece with nowhere nearer to go stays where it is" {
  var room = Room()
  for x in [105, 305, 505] { _ = room.add(piece_at(:sill, x)) }
  _ = room.add(piece_at(:radiator, 85))
  before = copy room
  room.move(1, Place { x: 285, depth: 0 })
  room.move(3, Place { x: 65, depth: 0 })
  expect room == before
}

test "a piece that's pushed straight at a wall doesn't slide along it" {
  var room = Room()
  _ = room.add(piece_at(:cushion, 400, depth: 200))
  room.move(0, Place { x: 0, depth: 200 })
  expect room.pieces[0].place == Place { x: 90, depth: 200 }
}
