import ./beds { Bedding }
import ./room { Piece, Place }

const freezing = Weather { sky: :cloudy, outside: 0 }

fn situation(pieces: [Piece], wanted: Temperature, loneliness: Percent = 0) -> Situation {
  var room = Room()
  for piece in pieces { _ = room.add(piece) }
  Situation { room, weather: freezing, mood: Mood { wanted, loneliness }, wool: 0, recent: [] }
}

const cushion = Piece { kind: :cushion, place: Place { x: 800, depth: 300 } }
const basket = Piece { kind: :basket, place: Place { x: 150, depth: 200 } }
const radiator = Piece { kind: :radiator, place: Place { x: 100, depth: 0 } }
const sill = Piece { kind: :sill, place: Place { x: 100, depth: 0 }, setting: :off }

test "in an empty room she curls up on the floor" {
  nap = situation([], 250).choose()
  expect (nap.bed.bedding, nap.pose) == (Bedding.floor, Pose.curl)
}

// The air is 13 degrees, the cushion adds 3, and curling up adds 4.5.
test "comfort is full at the warmth that she wants, and its warm part halves 5.5 degrees away" {
  nap = Nap { bed: bed_in(0, cushion), pose: :curl }
  expect situation([cushion], 205).appeal(nap) == Appeal { comfort: 100, company: 0 }
  expect situation([cushion], 260).appeal(nap) == Appeal { comfort: 65, company: 0 }
}

test "she uncurls as she gets warmer than she'd like" {
  poses = [205, 175, 145, 115].map(wanted => situation([cushion], wanted).choose().pose)
  expect poses == [Pose.curl, Pose.loaf, Pose.sprawl, Pose.belly_up]
}

test "loneliness takes her from a better bed to Marmalade" {
  expect situation([cushion, basket], 205).choose().bed.bedding == :cushion
  expect situation([cushion, basket], 205, loneliness: 40).choose().pose == :snuggle
}

test "she leaves the cushion for the radiator only when it's on" {
  expect situation([cushion, radiator], 290).choose().bed.bedding == :radiator
  expect situation([cushion, Piece { ..radiator, setting: :off }], 290).choose().bed.bedding
    == :cushion
}

test "sunshine draws her to the sill" {
  cloudy = situation([cushion, sill], 250)
  sunny = Situation { ..cloudy, weather: Weather { ..freezing, sky: :sunny } }
  expect cloudy.choose().bed.bedding == :cushion
  expect sunny.choose().bed.bedding == :sill
}

test "of two beds that are alike, she takes the one that she hasn't flattened" {
  fresh = situation([cushion, Piece { ..cushion, place: Place { x: 200, depth: 300 } }], 205)
  first = fresh.choose()
  second = Situation { ..fresh, recent: [first] }.choose()
  expect second.bed.bedding == :cushion and second.bed != first.bed
}
