// The colors that stand for a shade, a temperature and a region.
import ../rules/pigment { Shade, Temperature }
import ../rules/skin { Region }

pub data Color { red: F64, green: F64, blue: F64 }
pub Color is vector

pub fn rgb(red: F64, green: F64, blue: F64) -> Color { Color { red, green, blue } }

pub fn Color.toward(self, other: Color, share: F64) -> Color { self + (other - self) * share }

fn channel(value: F64) -> Int { value.to_int_clamped(0, 255) }

pub fn Color.css(self) -> Text { "rgb({channel(@red)},{channel(@green)},{channel(@blue)})" }

pub fn Color.faded(self, opacity: F64) -> Text {
  "rgba({channel(@red)},{channel(@green)},{channel(@blue)},{opacity.to_fixed(3)})"
}

// Reads a color from evenly spaced stops, where `along` goes from 0 to 1.
pub fn gradient(stops: [Color], along: F64) -> Color {
  position = along.clamp(0.0, 1.0) * F64(stops.size - 1)
  index = position.to_int_clamped(0, stops.size - 2)
  stops[index].toward(stops[index + 1], position - F64(index))
}

const fur_stops = [
  rgb(253, 247, 235), rgb(228, 200, 162), rgb(176, 134, 96), rgb(118, 84, 61), rgb(80, 57, 45),
  rgb(56, 41, 36),
]

pub fn fur_color(shade: Shade) -> Color { gradient(fur_stops, F64(shade) / 100.0) }

pub const coolest_shown: Temperature = 240
pub const warmest_shown: Temperature = 390

const warmth_stops = [
  rgb(36, 44, 120), rgb(92, 52, 158), rgb(176, 56, 132), rgb(236, 104, 66), rgb(252, 186, 66),
  rgb(255, 246, 190),
]

pub fn warmth_color(warmth: Temperature) -> Color {
  gradient(warmth_stops, F64(warmth - coolest_shown) / F64(warmest_shown - coolest_shown))
}

const plain = rgb(244, 244, 244)
const darker_stops = [plain, rgb(253, 178, 84), rgb(234, 112, 16), rgb(172, 62, 4), rgb(110, 34, 0)]

const paler_stops = [
  plain,
  rgb(132, 184, 250),
  rgb(52, 116, 228),
  rgb(24, 62, 170),
  rgb(12, 30, 110),
]

// Most differences are small, so the tint grows fastest among those.
pub fn difference_color(points: Int) -> Color {
  gradient(if points > 0 { darker_stops } else { paler_stops }, (F64(points.abs()) / 100.0).sqrt())
}

// What's on her left is in blues, and what's on her right is in reds.
pub table region_color(region: Region) -> Color {
  :face          => rgb(250, 222, 130)
  :muzzle        => rgb(255, 250, 235)
  :crown         => rgb(190, 160, 220)
  :ruff          => rgb(140, 200, 150)
  :back          => rgb(236, 196, 90)
  :belly         => rgb(248, 236, 214)
  :tail          => rgb(160, 126, 200)
  :left_ear      => rgb(96, 160, 220)
  :left_flank    => rgb(130, 190, 235)
  :left_foreleg  => rgb(74, 122, 200)
  :left_hindleg  => rgb(60, 170, 190)
  :right_ear     => rgb(232, 120, 110)
  :right_flank   => rgb(244, 150, 130)
  :right_foreleg => rgb(208, 78, 90)
  :right_hindleg => rgb(230, 124, 60)
}
