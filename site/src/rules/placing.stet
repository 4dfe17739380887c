// Finding space for a piece among the others.
import ./pieces { Piece, Place, overlap, room_depth, room_width }

const search_step = 10

fn fits(piece: Piece, others: [Piece]) -> Bool {
  piece.is_inside() and others.all(other => not overlap(piece, other))
}

// The piece, moved no farther than it has to be to fit. It's none if there's no space anywhere.
pub fn fitted(piece: Piece, others: [Piece]) -> Piece? {
  claim if result is some(moved) {
    fits(moved, others) and moved == Piece { ..piece, place: moved.place }
  }

  claim if fits(piece, others) { result == piece }
  claim every place: Place {
    if is_on_grid(place) and fits(Piece { ..piece, place }, others) {
      result is some(moved) and is_as_near(moved.place, place, piece.place)
    }
  }

  if fits(piece, others) { return piece }
  places = grid().filter(place => fits(Piece { ..piece, place }, others))
  Piece { ..piece, place: try places.min_by(place => place.squared_distance_to(piece.place)) }
}

// Whether `a` is at least as near to the goal as `b` is.
pub spec fn is_as_near(a: Place, b: Place, goal: Place) -> Bool {
  (a.x - goal.x) * (a.x - goal.x) + (a.depth - goal.depth) * (a.depth - goal.depth)
    <= (b.x - goal.x) * (b.x - goal.x) + (b.depth - goal.depth) * (b.depth - goal.depth)
}

// The search for space tries only these places.
pub spec fn is_on_grid(place: Place) -> Bool { place.x % 10 == 0 and place.depth % 10 == 0 }

fn grid() -> List<Place> {
  claim every place: Place { result.has(place) == is_on_grid(place) }

  var places = List<Place>()
  for column in 0..room_width / search_step + 1 {
    x = column * search_step
    for row in 0..room_depth / search_step + 1 {
      invariant every place: Place {
        places.has(place)
          == (is_on_grid(place) and (place.x < x or (place.x == x and place.depth < 10 * row)))
      }

      places.push(Place { x, depth: row * search_step })
    }
  }

  places
}

// Whether there's a cushion's worth of floor there, with nothing on it.
pub spec fn is_clear_at(place: Place, pieces: [Piece]) -> Bool {
  every piece in pieces { not overlap(Piece { kind: :cushion, place }, piece) }
}

// The clear stretch of floor that's nearest to the middle of the room, unless it's all covered.
pub fn clear_floor(pieces: [Piece]) -> Place? {
  claim if result is some(place) { is_clear_at(place, pieces) } else { not pieces.is_empty() }
  claim every place: Place {
    if is_on_grid(place)
        and Piece { kind: :cushion, place }.is_inside()
        and is_clear_at(place, pieces) {
      result is not none
    }
  }

  middle = Place { x: room_width / 2, depth: 200 }
  fitted(Piece { kind: :cushion, place: middle }, pieces)?.place
}
