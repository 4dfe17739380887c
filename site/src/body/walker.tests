import ../rules/beds { Pose }
import ../rules/pieces { Place }

fn nap_on(piece: u32, place: Place, pose: Pose) -> Nap {
  Nap { bed: Bed { piece, bedding: :cushion, place }, pose }
}

test "she's asleep in her last choice within three seconds, however often it changed" (
  places: List<Place>,
  last: Place,
  pose: Pose,
) {
  var walker = Walker.asleep_in(nap_on(0, Place { x: 100, depth: 0 }, :curl), 165.0)
  for place in places { walker.advance(nap_on(1, place, :loaf), 86.0, 0.05) }
  nap = nap_on(2, last, pose)
  for _ in 0..180 { walker.advance(nap, 14.0, 1.0 / 60.0) }
  expect walker == Walker.asleep_in(nap, 14.0)
}

test "she sleeps on while her bed is moved" {
  var walker = Walker.asleep_in(nap_on(0, Place { x: 100, depth: 100 }, :curl), 14.0)
  moved = nap_on(0, Place { x: 300, depth: 200 }, :curl)
  walker.advance(moved, 14.0, 0.01)
  expect walker == Walker.asleep_in(moved, 14.0)
}
