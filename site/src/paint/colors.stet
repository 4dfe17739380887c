// The colors that stand for a shade, a temperature and a region.
import ../rules/pigment { Shade }

pub data Color { red: F64, green: F64, blue: F64 }
pub Color is vector

pub fn rgb(red: F64, green: F64, blue: F64) -> Color { Color { red, green, blue } }

pub fn Color.toward(self, other: Color, share: F64) -> Color { self + (other - self) * share }

fn channel(value: F64) -> Int { value.to_int_clamped(0, 255) }

pub fn Color.css(self) -> Text { "rgb({channel(@red)},{channel(@green)},{channel(@blue)})" }

pub fn Color.faded(self, opacity: F64) -> Text {
  "rgba({channel(@red)},{channel(@green)},{channel(@blue)},{opacity.to_fixed(3)})"
}

// Reads a color from evenly spaced stops, where `along` goes from 0 to 1.
pub fn gradient(stops: [Color], along: F64) -> Color {
  position = along.clamp(0.0, 1.0) * F64(stops.size - 1)
  index = position.to_int_clamped(0, stops.size - 2)
  stops[index].toward(stops[index + 1], position - F64(index))
}

const fur_stops = [
  rgb(253, 247, 235), rgb(228, 200, 162), rgb(176, 134, 96), rgb(118, 84, 61), rgb(80, 57, 45),
  rgb(56, 41, 36),
]

pub fn fur_color(shade: Shade) -> Color { gradient(fur_stops, F64(shade) / 100.0) }
