import ./beds { bed_in }
import ./heat { skin_warmth }
import ./room { Kind, Place }
import ./skin { Region, Site }

// How much warmer her left flank is than her right, as she loafs on the first of these pieces.
fn left_over_right(pieces: [Piece]) -> Int {
  var room = Room()
  for piece in pieces { _ = room.add(piece) }
  nap = Nap { bed: bed_in(0, pieces[0]), pose: :loaf }
  warmth = skin_warmth(touches(nap, room, Weather { sky: :cloudy, outside: 0 }, none))
  [left, right] = [Region.left_flank, Region.right_flank].map(
    flank => flank.patches().sum(patch => warmth[patch]) / flank.patches().size
  ) else panic("she has two flanks")
  left - right
}

test "the flank that faces a radiator is warmer, and the one that faces a draft is cooler" {
  (x, toward_wall) = each((300, 1), (660, -1))
  cushion = Piece { kind: :cushion, place: Place { x, depth: 80 } }
  radiator = Piece { kind: :radiator, place: Place { x, depth: 0 }, setting: :high }
  sill = Piece { ..radiator, kind: :sill }
  expect left_over_right([cushion]).abs() < 5
  expect toward_wall * left_over_right([cushion, radiator]) > 12
  expect toward_wall * left_over_right([cushion, sill]) < -20
  expect toward_wall * left_over_right([sill]) < -30
}

test "a radiator's slats warm her tail in bands, where a cushion warms it evenly" {
  (kind, bands) = each((Kind.radiator, 3), (Kind.cushion, 0))
  piece = Piece { kind, place: Place { x: 300, depth: 0 } }
  nap = Nap { bed: bed_in(0, piece), pose: :curl }
  touched = touches(nap, Room(), Weather { sky: :cloudy, outside: 0 }, none)
  is_hot = List.filled_by(
    20,
    ring => touched[Site { part: :tail, ring: ring + 10, spoke: 4 }.patch()].temperature > 300,
  )
  expect List.filled_by(19, ring => is_hot[ring + 1] and not is_hot[ring]).count(it => it) == bands
}
