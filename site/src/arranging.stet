// Adding, picking and dragging the pieces in the room.
import widgets/toasts
import ./home
import ./paint/stage { foreshortening }
import ./rules/pieces { Kind, Piece, Place, room_width }
import ./rules/room { PieceId }

// `start` is where the piece was, and `client_x` and `client_y` where the pointer was, when it was
// picked up. `zoom` is the number of pixels to a unit of the room.
data Drag {
  id: PieceId,
  pointer: Int,
  start: Place,
  client_x: F64,
  client_y: F64,
  zoom: F64,
  place: Place,
}

pub var selected: PieceId? = none
var drag: Drag? = none

// Only a piece's own handle hears the pointer being lifted, so a drag can't outlast its piece.
tested claim if @drag is some(drag) { home.room.pieces.has(drag.id) }

task let_go {
  run while @drag is some(drag) and not home.room.pieces.has(drag.id)

  @drag = none
}

// The room as it would be if the piece in hand were put down. Until it is, nothing has changed.
pub live shown_room = {
  var room = copy home.room
  if @drag is some(drag) { room.move(drag.id, drag.place) }
  room
}

pub fn select(id: PieceId?) { @selected = id }

pub fn add(kind: Kind) {
  place = Place { x: room_width / 2, depth: if kind.level == :floor { 200 } else { 0 } }
  @selected = home.add_piece(Piece { kind, place })
  if @selected is none {
    toasts.show("There's no space for that. Try moving things closer together.")
  }
}

pub fn remove(id: PieceId) {
  home.remove_piece(id)
  @selected = none
}

pub fn nudge(id: PieceId, across: Int, toward_us: Int) {
  piece = home.room.pieces.get(id) else return
  home.move_piece(id, Place.near(piece.place.x + across, piece.place.depth + toward_us))
}

pub fn pick_up(id: PieceId, event: PointerEvent) {
  piece = home.room.pieces.get(id) else return
  if event.button != 0 or @drag is not none { return }
  @selected = id
  @drag = Drag {
    id,
    pointer: event.id,
    start: piece.place,
    client_x: event.client_x,
    client_y: event.client_y,
    zoom: event.width / F64(piece.kind.width),
    place: piece.place,
  }
}

pub fn carry(event: PointerEvent) {
  if edit @drag is some(drag) and drag.pointer == event.id {
    across = (event.client_x - drag.client_x) / drag.zoom
    toward_us = (event.client_y - drag.client_y) / drag.zoom / foreshortening
    drag.place = Place.near(drag.start.x + whole(across), drag.start.depth + whole(toward_us))
  }
}

fn whole(units: F64) -> Int { units.round().to_int_clamped(-room_width, room_width) }

pub fn put_down(event: PointerEvent) {
  if @drag is some(drag) and drag.pointer == event.id {
    home.move_piece(drag.id, drag.place)
    @drag = none
  }
}

pub fn put_back() { @drag = none }
