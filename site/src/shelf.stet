// The family in the browser's storage. It's read afresh each time, so a tab that has missed
// another's saves can't go by an old copy.
import json
import ./rules/arrival { Arrival, present_record }
import ./rules/cats { Refusal, StoredCat, number_after, why_not_join }
import ./rules/papers { CatId, Number }
import ./rules/record { Record }

pub const kitten_key = "winter"
pub const arrival_key = "arrival"
pub const family_prefix = "family/"
const latest_key = "latest_number"

fn key_of(number: Number) -> Text { "{family_prefix}{number}" }

fn number_in(key: Str) -> Number? {
  number = try Number.of(try (try key.strip_prefix(family_prefix)).to_int())
  if key == key_of(number) { number } else { none }
}

pub fn stored_numbers() -> List<Number> { Storage.keys(:local).filter_map(key => number_in(key)) }
pub fn text_of(number: Number) -> Text? { Storage.get(:local, key_of(number)) }

fn store(number: Number, cat: StoredCat) -> Bool {
  claim result == Storage.set returned true

  Storage.set(:local, key_of(number), json.encode(cat))
}

pub fn remove(number: Number) -> Bool { Storage.set(:local, key_of(number), none) }

// The highest number that a saved kitten has had. It outlasts a save of hers that's damaged.
pub fn latest_number() -> Number? {
  Number.of(try (try Storage.get(:local, latest_key)).to_int())
}

// If this is refused, it's tried again with her next day.
pub fn note_arrival(number: Number) {
  if number > (latest_number() else 0) { _ = Storage.set(:local, latest_key, "{number}") }
}

// A number for the kitten who takes the place of `present`.
pub fn unused_number(present: Number?) -> Number {
  arrived = arrival_in(Storage.get(:local, arrival_key))?.number()
  number_after(stored_numbers() + [present, latest_number(), arrived].filter_map(number => number))
}

fn arrival_in(text: Str?) -> Arrival? { json.try_decode<Arrival>(try text) }

fn replace_kitten(last_arrival: Str?, newcomer: Arrival) -> Bool {
  claim result == Storage.set_if_unchanged returned true

  Storage.set_if_unchanged(:local, arrival_key, last_arrival, json.encode(newcomer))
}

// Moves the saved kitten into the family, and has the newcomer arrive in her place.
pub fn hand_over(leaving: CatId, name: Str, newcomer: Arrival) -> Refusal? {
  // She's stored under her own number, and only while she's the present kitten and there's a place
  // for her. So no cat in the family is written over.
  claim before store(number, cat) {
    any why_not_join(_, present, _) returned none { number == present.number }
      and any latest_number() returned latest { cat.record.id(latest else 1) == leaving }
  }

  // She isn't replaced until she's stored, and her copy is only removed if she wasn't replaced.
  claim before replace_kitten(_, _) { store(leaving.number) returned true }
  claim before remove(number) { number == leaving.number and replace_kitten returned false }
  claim (result is none) == replace_kitten returned true

  last_arrival = Storage.get(:local, arrival_key)
  saved = json.try_decode<Record>(Storage.get(:local, kitten_key) else return :replaced)
  highest = latest_number() else 1
  record = present_record(saved, arrival_in(last_arrival), highest) else return :replaced
  present = record.id(highest)
  if why_not_join(leaving, present, stored_numbers()) is some(refusal) { return refusal }
  if not store(leaving.number, StoredCat { name, record }) { return :storage_full }
  if replace_kitten(last_arrival, newcomer) { return none }

  // If another tab has just moved her, the copy is all that there is of her.
  if Storage.get(:local, arrival_key) != last_arrival { return :replaced }
  _ = remove(leaving.number)
  :storage_full
}
