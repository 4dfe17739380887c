// What's kept in the browser beside the present kitten. It's read afresh each time, so a tab that
// has missed another's saves can't go by an old copy.
import ./rules/papers { Number }

const latest_key = "latest_number"

// The highest number that a saved kitten has had. It outlasts a save of hers that's damaged.
pub fn latest_number() -> Number? {
  Number.of(try (try Storage.get(:local, latest_key)).to_int())
}

// If this is refused, it's tried again with her next day.
pub fn note_arrival(number: Number) {
  if number > (latest_number() else 0) { _ = Storage.set(:local, latest_key, "{number}") }
}
