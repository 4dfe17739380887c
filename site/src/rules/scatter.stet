// Numbers that look random, but are always the same for the same inputs.

// Returns a number below `limit`. Each use has its own `salt`, so that no two uses move in step.
pub fn scatter(number: Int, salt: Int, limit: u16) -> u16 {
  require limit > 0
  claim result < limit

  var mixed = (u32.wrap(number) *% 0x9e3779b1) +% (u32.wrap(salt) *% 0x85ebca6b)
  mixed = (mixed ^ (mixed >> 16)) *% 0x7feb352d
  mixed = (mixed ^ (mixed >> 15)) *% 0x846ca68b
  u16.wrap(mixed >> 16) % limit
}

// The same, as a fraction from -1 to 1.
pub fn wobble(number: Int, salt: Int) -> F64 { F64(scatter(number, salt, 2001)) / 1000.0 - 1.0 }

test "each number below the limit comes up about as often" {
  var counts = List.filled(10, 0)
  for number in 0..10_000 { counts[scatter(number, 1, 10)] += 1 }
  expect counts.all(count => 900 < count < 1100)
}
