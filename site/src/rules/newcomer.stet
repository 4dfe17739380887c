// A yes to another kitten is saved as a Newcomer, in one write that nothing else makes. Her days,
// her name and her sweater are saved apart, by any window, and one that hasn't heard of her yet may
// still save the last kitten's there. So those only count if they're hers.
import json { Json }
import ./papers { CatId, Number, first_number }
import ./record { Record }
import ./room { Room }
import ./sweater { Sweater }
import ./winter { Home }

// A kitten as she came. `record` is her winter before its first day.
pub data Newcomer { name: Text, record: Record }
pub Newcomer is Json

// The page always saves her with her papers, so only a text that was changed by hand has none.
pub fn Newcomer.number(self) -> Number { @record.number() else first_number }
pub fn Newcomer.id(self) -> CatId { CatId { number: @number(), seed: @record.seed } }

// What says whether a saved winter is the present kitten's: the last newcomer, and the highest
// number that a saved kitten has had.
pub data Register { newcomer: Newcomer?, latest: Number }

// Whether that winter is of a kitten who came before the newcomer, or of one who was raised in her
// place at the same moment.
pub fn Register.has_replaced(self, saved: Record) -> Bool {
  newcomer = @newcomer else return false
  cat = saved.id(@latest)
  cat.number <= newcomer.number() and cat != newcomer.id()
}

// The present kitten's winter, given the one that was saved last.
pub fn Register.present(self, saved: Record?) -> Record? {
  if @has_replaced(try saved) { @newcomer?.record } else { saved }
}

// Puts a record in place of what's saved, if it carries on the present kitten's winter.
pub fn Register.save(self, record: Record, edit saved: Record?) -> Bool {
  claim saved == if result { some(record) } else { old saved }

  var present = @present(saved)
  if not record.save_over(edit present, @latest) { return false }
  saved = present
  true
}

// In these two, `since` is the number of the newcomer that the window which saved them knew of.
pub data SavedName { name: Text, since: Number? = none }
pub SavedName is Json

pub data SavedHome { room: Room, sweater: Sweater? = none, since: Number? = none }
pub SavedHome is Json

// With no `since` it's just a string, as it was in earlier versions.
pub fn SavedName.text(self) -> Text {
  if @since is none { json.encode(@name) } else { json.encode(self) }
}

pub fn SavedName.read(text: Str) -> SavedName? {
  name = json.try_decode<Text>(text) else return json.try_decode<SavedName>(text)
  SavedName { name }
}

pub fn SavedName.after(self, newcomer: Newcomer?) -> Text {
  if newcomer is some(her) and @since != her.number() { her.name } else { @name }
}

pub fn SavedHome.after(self, newcomer: Newcomer?) -> Home {
  is_hers = newcomer is none or @since == newcomer?.number()
  Home { room: @room, sweater: if is_hers { @sweater } else { none } }
}

// Once a newcomer is saved she's there whole, whatever is saved by windows that haven't heard of
// her.
pub proof fn a_newcomer_is_whole(
  newcomer: Newcomer,
  record: Record,
  name: SavedName,
  home: SavedHome,
  latest: Number,
) {
  spec (number, cat) = (newcomer.id().number, record.id(latest))

  require cat.number < number or (cat.number == number and cat.seed != newcomer.id().seed)
  require (name.since else 0) < number and (home.since else 0) < number

  claim Register { newcomer, latest }.present(record) == newcomer.record
  claim name.after(newcomer) == newcomer.name
  claim home.after(newcomer) == Home { room: home.room, sweater: none }
}

// Nor does she hide anything that's saved for her or a later kitten.
pub proof fn later_saves_count(
  newcomer: Newcomer?,
  record: Record,
  name: SavedName,
  home: SavedHome,
  latest: Number,
) {
  require if newcomer is some(her) {
    (record.id(latest) == her.id() or record.id(latest).number > her.id().number)
      and name.since == her.id().number
      and home.since == her.id().number
  }

  claim Register { newcomer, latest }.present(record) == record
  claim name.after(newcomer) == name.name
  claim home.after(newcomer) == Home { room: home.room, sweater: home.sweater }
}

test "a name comes back from its text" (name: SavedName) {
  expect SavedName.read(name.text()) == name
}
