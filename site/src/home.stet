// The room and her sweater. They're kept in the browser, and are the same in every tab.
import storage
import ./kitten
import ./needles
import ./rules/newcomer { SavedHome }
import ./rules/piece_names { Name }
import ./rules/pieces { Piece, Place, Setting }
import ./rules/room { PieceId, Room }
import ./rules/sweater { Sweater }

live saved = storage.slot("home", SavedHome { room: Room.furnished() })

pub live current = @saved.value.after(kitten.as_she_came)
pub live room = @current.room
pub live sweater = @current.sweater

// This may be the last kitten's, which the present one isn't wearing.
pub live last_saved_sweater = @saved.value.sweater

pub fn read_again() { @saved.read_again() }

pub fn add_piece(piece: Piece) -> PieceId? { @saved.change(it => it.room.add(piece)) }
pub fn move_piece(id: PieceId, place: Place) { @saved.change(it => it.room.move(id, place)) }

pub fn adjust_piece(id: PieceId, setting: Setting) {
  @saved.change(it => it.room.adjust(id, setting))
}

pub fn rename_piece(id: PieceId, name: Name?) { @saved.change(it => it.room.rename(id, name)) }
pub fn remove_piece(id: PieceId) { @saved.change(it => it.room.remove(id)) }

pub fn dress(chosen: Sweater?) {
  // What was meant for one kitten isn't put on another who has come unheard.
  if kitten.switch_to_any_newcomer() { return }

  needles.save_if_unsaved()
  since = kitten.as_she_came?.number()
  @saved.change(it => it = SavedHome { ..it, sweater: chosen, since })
}
