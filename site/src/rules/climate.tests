const freezing = Weather { sky: :snowy, outside: 0 }
const by_the_wall = Place { x: 200, depth: 0 }
const far_corner = Place { x: 960, depth: 330 }

fn only(kind: Kind, setting: Setting) -> List<Piece> {
  [Piece { kind, place: by_the_wall, setting }]
}

test "a radiator warms the whole room a little, and its own corner a lot" {
  expect air_at(by_the_wall, only(:radiator, :off), freezing) == 130
  expect air_at(by_the_wall, only(:radiator, :high), freezing) == 130 + 22 + 90
  expect air_at(far_corner, only(:radiator, :high), freezing) == 130 + 22
}

test "a draft chills only the air near its window" {
  expect air_at(by_the_wall, only(:sill, :off), freezing) == 130
  expect air_at(by_the_wall, only(:sill, :low), freezing) == 98
  expect air_at(far_corner, only(:sill, :high), freezing) == 130
}
