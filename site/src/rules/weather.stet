// The weather outside, which is different for each kitten's seed.
import math { pi }
import ./calendar { Day, winter_days }
import ./pigment { Temperature }
import ./scatter { scatter, wobble }

const autumn_temperature = 130.0
const midwinter_drop = 170.0
const largest_swing = 47.0
const days_per_spell = 4

pub type Seed = u16

pub table Sky | label: Str {
  sunny       | "Sunny"
  cloudy      | "Cloudy"
  rainy       | "Rainy"
  snowy       | "Snowy"
}

pub data Weather { sky: Sky, outside: Temperature }

// A number that belongs to one day of one kitten's winter.
pub fn day_number(seed: Seed, day: Day) -> Int { Int(seed) * 1000 + day }

pub fn weather_on(seed: Seed, day: Day) -> Weather {
  claim if result.sky == :snowy { result.outside <= 10 }

  outside = (seasonal_temperature(day) + swing(seed, day)).to_int_clamped(-300, 300)
  sky: Sky = match scatter(day_number(seed, day), 2, 10) {
    0..=3 => :sunny
    4..=6 => :cloudy
    else => if outside <= 10 { :snowy } else { :rainy }
  }

  Weather { sky, outside }
}

// The cold is deepest in the middle of January, which is a little after the middle of the winter.
fn seasonal_temperature(day: Day) -> F64 {
  autumn_temperature - midwinter_drop * (pi * F64(day) / F64(winter_days + 30)).sin()
}

// Mild and cold spells last a few days, and each fades into the next.
fn swing(seed: Seed, day: Day) -> F64 {
  spell = day_number(seed, day / days_per_spell)
  progress = F64(day % days_per_spell) / F64(days_per_spell)
  largest_swing * (wobble(spell, 3) * (1.0 - progress) + wobble(spell + 1, 3) * progress)
}

// It tries every seed, since the mildest January, seed 56357's, is one that sampling seldom finds.
test "October is mild and January freezes" {
  set_time_limit(120s)
  for seed in 0..=65_535 {
    expect weather_on(u16(seed), 0).outside >= 80
    expect List.filled_by(31, day => weather_on(u16(seed), 92 + day).outside).sum() < 0
  }
}
