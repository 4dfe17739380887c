import json
import ./pieces { Place }
import ./samples { piece_at }

fn tags(room: Room) -> List<Text> {
  room.pieces.keys().sorted().map(id => tag_of(room, id)?.text() else "-")
}

test "a name takes the place of a number, renumbers no other, and goes with its piece" {
  var room = Room.furnished()
  for x in [100, 850] { _ = room.add(piece_at(:cushion, x, depth: 330)) }
  expect tags(room) == ["-", "-", "Cushion 1", "-", "Cushion 2", "Cushion 3"]
  room.rename(4, "Velvet")
  room.rename(0, "Velvet")
  room.move(4, Place { x: 120, depth: 100 })
  expect tags(room) == ["Velvet", "-", "Cushion 1", "-", "Velvet", "Cushion 3"]
  expect json.decode<Room>(json.encode(room)) == room

  room.rename(0, none)
  room.remove(4)
  room.rename(4, "Too late")
  expect room.add(piece_at(:cushion, 100, depth: 330)) == 4
  expect tags(room) == ["-", "-", "Cushion 1", "-", "Cushion 2", "Cushion 3"]
}
