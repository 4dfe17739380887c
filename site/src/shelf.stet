// The family in the browser's storage. It's read afresh each time, so a tab that has missed
// another's saves can't go by an old copy.
import json
import ./rules/cats { Refusal, StoredCat, number_after, why_not_join }
import ./rules/newcomer { Newcomer, Register }
import ./rules/papers { CatId, Number, first_number }
import ./rules/record { Record }

pub const kitten_key = "winter"
pub const family_prefix = "family/"
const latest_key = "latest_number"

// Saves that already exist have this key. It has nothing to do with her "Arrival" portrait.
pub const newcomer_key = "arrival"

fn key_of(number: Number) -> Text { "{family_prefix}{number}" }

fn number_in(key: Str) -> Number? {
  number = try Number.of(try (try key.strip_prefix(family_prefix)).to_int())
  if key == key_of(number) { number } else { none }
}

pub fn stored_numbers() -> List<Number> { Storage.keys(:local).filter_map(key => number_in(key)) }
pub fn text_of(number: Number) -> Text? { Storage.get(:local, key_of(number)) }

fn store(number: Number, cat: StoredCat) -> Bool {
  claim result == Storage.set returned true

  Storage.set(:local, key_of(number), json.encode(cat))
}

pub fn remove(number: Number) -> Bool { Storage.set(:local, key_of(number), none) }

// The highest number that a saved kitten has had. It outlasts a save of hers that's damaged.
fn noted_number() -> Number? {
  Number.of(try (try Storage.get(:local, latest_key)).to_int())
}

// Until a number has been noted, there has been only the first kitten.
pub fn latest_number() -> Number { noted_number() else first_number }

// If this is refused, it's tried again with her next day.
pub fn note_number(number: Number) {
  if number > (noted_number() else 0) { _ = Storage.set(:local, latest_key, "{number}") }
}

// A number for the kitten who takes the place of `present`.
pub fn unused_number(present: Number?) -> Number {
  came = newcomer_in(Storage.get(:local, newcomer_key))?.number()
  number_after(stored_numbers() + [present, noted_number(), came].filter_map(number => number))
}

fn newcomer_in(text: Str?) -> Newcomer? { json.try_decode<Newcomer>(try text) }

fn replace_kitten(last_newcomer: Str?, newcomer: Newcomer) -> Bool {
  claim result == Storage.set_if_unchanged returned true

  Storage.set_if_unchanged(:local, newcomer_key, last_newcomer, json.encode(newcomer))
}

// Moves the saved kitten into the family, and saves the newcomer in her place. It goes by the
// storage itself, since a slot keeps its last value when its text is damaged or its save is
// refused.
pub fn hand_over(leaving: CatId, name: Str, newcomer: Newcomer) -> Refusal? {
  // She's stored under her own number, and only while she's the present kitten and there's a place
  // for her. So no cat in the family is written over.
  claim before store(number, cat) {
    any why_not_join(_, present, _) returned none { number == present.number }
      and any latest_number() returned latest { cat.record.id(latest) == leaving }
  }

  // She isn't replaced until she's stored, and her copy is only removed if she wasn't replaced.
  claim before replace_kitten(_, _) { store(leaving.number) returned true }
  claim before remove(number) { number == leaving.number and replace_kitten returned false }
  claim (result is none) == replace_kitten returned true

  last_newcomer = Storage.get(:local, newcomer_key)
  saved = json.try_decode<Record>(Storage.get(:local, kitten_key) else return :replaced)
  register = Register { newcomer: newcomer_in(last_newcomer), latest: latest_number() }
  record = register.present(saved) else return :replaced
  present = record.id(register.latest)
  if why_not_join(leaving, present, stored_numbers()) is some(refusal) { return refusal }
  if not store(leaving.number, StoredCat { name, record }) { return :storage_full }
  if replace_kitten(last_newcomer, newcomer) { return none }

  // If another tab has just moved her, the copy is all that there is of her.
  if Storage.get(:local, newcomer_key) != last_newcomer { return :replaced }
  _ = remove(leaving.number)
  :storage_full
}
