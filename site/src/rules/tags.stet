// The words that tell one piece from another.
import ./room { PieceId, Room }

pub data Tag { words: Text, number: Int? = none }

pub fn Tag.text(self) -> Text {
  if @number is some(number) { "{@words} {number}" } else { @words }
}

// What tells a piece apart: its name, or else a number if there are several of its kind.
pub fn tag_of(room: Room, id: PieceId) -> Tag? {
  claim if room.names.get(id) is some(name) { result?.text() == name }
  claim (result is not none)
    == (room.names.has(id) or (room.pieces.get(id) is some(piece) and room.count(piece.kind) > 1))

  if room.names.get(id) is some(name) { return Tag { words: name } }
  kind = (try room.pieces.get(id)).kind
  if room.count(kind) == 1 { return none }
  number = room.pieces.count((other_id, other) => other.kind == kind and other_id <= id)
  Tag { words: kind.label, number }
}

pub fn label_of(room: Room, id: PieceId) -> Text? {
  tag_of(room, id)?.text() else (try room.pieces.get(id)).kind.label
}
