// The rooms and the kittens that tests start from.
import ./papers { Number, Papers }
import ./pieces { Kind, Piece, Place, Setting }
import ./room { Room }
import ./sweater { Sweater }
import ./weather { Seed }
import ./winter { Home, Winter }

pub fn piece_at(kind: Kind, x: Int, depth: Int = 0, setting: Setting = :low) -> Piece {
  Piece { kind, place: Place { x, depth }, setting }
}

pub fn room_with(pieces: [Piece]) -> Room {
  var room = Room()
  for piece in pieces { _ = room.add(piece) }
  room
}

// A kitten who has spent this many days in one room.
pub fn lived(
  days: Int,
  seed: Seed = 3,
  number: Number = 1,
  room: Room = Room.furnished(),
  sweater: Sweater? = none,
) -> Winter {
  var winter = Winter(seed, papers: Papers { number })
  live_on(edit winter, days, room: room, sweater: sweater)
  winter
}

pub fn live_on(
  edit winter: Winter,
  days: Int,
  room: Room = Room.furnished(),
  sweater: Sweater? = none,
) {
  home = Home { room, sweater }
  for _ in 0..days { winter.pass_day(home) }
}
