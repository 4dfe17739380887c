// The arrival of a kitten, which is saved in one write that nothing else makes. Her days, her name
// and her sweater are saved apart, by any window, and one that hasn't heard of her yet may still
// save the last kitten's there. So those only count if they're hers.
import json { Json }
import ./papers { CatId, Number }
import ./record { Record }
import ./room { Room }
import ./sweater { Sweater }
import ./winter { Home }

// `record` is her winter before its first day.
pub data Arrival { name: Text, record: Record }
pub Arrival is Json

// Her record has papers, so the latest number doesn't come into it.
pub fn Arrival.id(self) -> CatId { @record.id(1) }
pub fn Arrival.number(self) -> Number { @id().number }

// Whether that's a kitten who came before her, or one who was raised in her place at the same
// moment.
pub fn Arrival.replaces(self, cat: CatId) -> Bool { cat.number <= @number() and cat != @id() }

// The present kitten's winter, given the one that was saved last.
pub fn present_record(saved: Record?, arrival: Arrival?, latest: Number) -> Record? {
  record = try saved
  if arrival is some(newcomer) and newcomer.replaces(record.id(latest)) {
    newcomer.record
  } else {
    record
  }
}

// In these two, `since` is the number of the arrival that the window which saved them knew of.
pub data SavedName { name: Text, since: Number? = none }
pub SavedName is Json

pub data SavedHome { room: Room, sweater: Sweater? = none, since: Number? = none }
pub SavedHome is Json

// With no `since` it's just a string, as it was in earlier versions.
pub fn SavedName.text(self) -> Text {
  if @since is none { json.encode(@name) } else { json.encode(self) }
}

pub fn SavedName.read(text: Str) -> SavedName? {
  name = json.try_decode<Text>(text) else return json.try_decode<SavedName>(text)
  SavedName { name }
}

pub fn SavedName.after(self, arrival: Arrival?) -> Text {
  if arrival is some(newcomer) and @since != newcomer.number() { newcomer.name } else { @name }
}

pub fn SavedHome.after(self, arrival: Arrival?) -> Home {
  is_hers = arrival is none or @since == arrival?.number()
  Home { room: @room, sweater: if is_hers { @sweater } else { none } }
}

// Once her arrival is saved she's there whole, whatever is saved by windows that haven't heard of
// it.
pub proof fn an_arrival_is_whole(
  arrival: Arrival,
  record: Record,
  name: SavedName,
  home: SavedHome,
  latest: Number,
) {
  spec (number, cat) = (arrival.id().number, record.id(latest))

  require cat.number < number or (cat.number == number and cat.seed != arrival.id().seed)
  require (name.since else 0) < number and (home.since else 0) < number

  claim present_record(record, arrival, latest) == arrival.record
  claim name.after(arrival) == arrival.name
  claim home.after(arrival) == Home { room: home.room, sweater: none }
}

// Nor does an arrival hide anything that's saved for her or a later kitten.
pub proof fn later_saves_count(
  arrival: Arrival?,
  record: Record,
  name: SavedName,
  home: SavedHome,
  latest: Number,
) {
  require if arrival is some(newcomer) {
    (record.id(latest) == newcomer.id() or record.id(latest).number > newcomer.id().number)
      and name.since == newcomer.id().number
      and home.since == newcomer.id().number
  }

  claim present_record(record, arrival, latest) == record
  claim name.after(arrival) == name.name
  claim home.after(arrival) == Home { room: home.room, sweater: home.sweater }
}

test "a name comes back from its text" (name: SavedName) {
  expect SavedName.read(name.text()) == name
}
