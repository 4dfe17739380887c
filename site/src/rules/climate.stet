// How the weather, the radiators and the windows make some corners of the room warmer than others.
import ./pigment { Temperature }
import ./pieces { Kind, Piece, Place, Setting }
import ./weather { Weather }

const unheated_when_freezing = 130.0
const share_of_outside = 0.35

// These are the tenths of a degree that a radiator on high adds everywhere, and just beside it.
const warming_of_room = 22.0
const warming_nearby = 90.0

// Beside a window that's ajar, this share of the air has just come in from outside.
const share_of_draft = 0.45

const radiator_reach = 230.0
const draft_reach = 250.0

table strength(setting: Setting) -> F64 {
  :off  => 0.0
  :low  => 0.55
  :high => 1.0
}

// How strongly a piece is felt at a place, from 0 to 1.
pub fn felt_at(place: Place, piece: Piece) -> F64 {
  reach = if piece.kind == :radiator { radiator_reach } else { draft_reach }
  distance = place.distance_to(piece.place) / reach
  strength(piece.setting) * (-distance * distance).exp()
}

fn total(pieces: [Piece], kind: Kind, effect: fn(Piece) -> F64) -> F64 {
  pieces.sum(piece => if piece.kind == kind { effect(piece) } else { 0.0 })
}

pub fn air_at(place: Place, pieces: [Piece], weather: Weather) -> Temperature {
  outside = F64(weather.outside)
  heating = total(
    pieces,
    :radiator,
    radiator => warming_of_room * strength(radiator.setting)
      + warming_nearby * felt_at(place, radiator),
  )
  indoors = unheated_when_freezing + share_of_outside * outside + heating
  draft = share_of_draft * min(total(pieces, :sill, sill => felt_at(place, sill)), 1.0)
  (indoors + draft * (outside - indoors)).round().to_int_clamped(-300, 400)
}
