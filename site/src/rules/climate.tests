const freezing = Weather { sky: :snowy, outside: 0 }
const by_the_wall = Place { x: 200, depth: 0 }
const far_corner = Place { x: 960, depth: 330 }

fn room_with(kind: Kind, setting: Setting) -> Room {
  var room = Room()
  _ = room.add(Piece { kind, place: by_the_wall, setting })
  room
}

test "a radiator warms the whole room a little, and its own corner a lot" {
  expect air_at(by_the_wall, room_with(:radiator, :off), freezing) == 130
  expect air_at(by_the_wall, room_with(:radiator, :high), freezing) == 130 + 22 + 90
  expect air_at(far_corner, room_with(:radiator, :high), freezing) == 130 + 22
}

test "a draft chills only the air near its window" {
  expect air_at(by_the_wall, room_with(:sill, :off), freezing) == 130
  expect air_at(by_the_wall, room_with(:sill, :low), freezing) == 98
  expect air_at(far_corner, room_with(:sill, :high), freezing) == 130
}
