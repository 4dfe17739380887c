// The enzyme that makes a Siamese cat's pigment stops working as it nears the warmth of her blood.

// A temperature in tenths of a degree Celsius.
pub type Temperature = Int where -300 <= it <= 700

// How dark a hair is, from 0 for cream to 100 for seal brown.
pub type Shade = Int where 0 <= it <= 100

pub const blood_temperature: Temperature = 385
pub const palest_from: Temperature = 370
pub const darkest_from: Temperature = 270

pub fn pigment(warmth: Temperature) -> Shade {
  claim (result == 0) == (warmth >= palest_from)
  claim (result == 100) == (warmth <= darkest_from)

  // In between, each tenth of a degree makes it one percent darker.
  claim if darkest_from <= warmth <= palest_from { result == palest_from - warmth }

  (100 * (palest_from - warmth) / (palest_from - darkest_from)).clamp(0, 100)
}

pub proof fn cooler_skin_is_never_paler(cooler: Temperature, warmer: Temperature) {
  claim if cooler <= warmer { pigment(cooler) >= pigment(warmer) }
}

// The space is one that a line can't break at.
pub fn degrees(temperature: Temperature) -> Text {
  "{(F64(temperature) / 10.0).to_fixed(1)}\u{a0}°C"
}

expect pigment(blood_temperature) == 0
expect pigment(335) == 35
expect degrees(335) == "33.5\u{a0}°C"
expect degrees(-5) == "-0.5\u{a0}°C"
