// The kitten who's being raised, and the home that she's raised in.
import ./rules/sweater { Sweater }
import ./rules/room { Piece, PieceId, Place, Room, Setting }
import ./rules/weather { Seed }
import ./rules/winter { Home, Winter }

pub var name = "Mochi"
pub var home = Home { room: Room.furnished() }
pub var winter = Winter(new_seed())

pub live today = @winter.today(@home)

fn new_seed() -> Seed { u16.wrap(Random.below(65_536)) }

pub fn pass_day() { @winter.pass_day(@home) }

pub fn add_piece(piece: Piece) -> PieceId? { @home.room.add(piece) }
pub fn move_piece(id: PieceId, place: Place) { @home.room.move(id, place) }
pub fn adjust_piece(id: PieceId, setting: Setting) { @home.room.adjust(id, setting) }
pub fn remove_piece(id: PieceId) { @home.room.remove(id) }
pub fn dress(sweater: Sweater?) { @home.sweater = sweater }
