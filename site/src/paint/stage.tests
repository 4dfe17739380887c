import random
import ../rules/beds { beds_in }
import ../rules/pieces { Kind }

// views/room.css keeps a tag less than this high, as the comment on `tag_lift` explains.
const tag_height = 0.039 * width

test "wherever the pieces stand and she sleeps, no two tags meet" (seed: u16) {
  var rng = random.new(seed), room = Room()
  for kind in Kind.all {
    for _ in 0..kind.most {
      _ = room.add(Piece { kind, place: Place { x: rng.below(400), depth: rng.below(330) } })
    }
  }

  beds = beds_in(room)
  her_place = beds[rng.below(beds.size)].place
  for id, piece in room.pieces {
    for other_id, other in room.pieces {
      apart = foot_of_tag(piece, room, her_place) - foot_of_tag(other, room, her_place)
      expect id == other_id
        or 2.0 * apart.x.abs() >= F64(piece.kind.width + other.kind.width)
        or apart.y.abs() >= tag_height
    }
  }
}
