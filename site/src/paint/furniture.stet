// The radiators and the beds on the floor. Each is painted round the point where it stands.
import browser
import ../rules/pieces { Setting }
import ../rules/room { PieceId }
import ./brush { Pen, line, oval, shadow, shape, slab }
import ./colors { Color, rgb }
import ./stage { radiator_height }

const cushion_colors = [rgb(216, 158, 52), rgb(92, 112, 176), rgb(178, 62, 66), rgb(128, 84, 140)]

pub fn paint_radiator(pen: Pen, setting: Setting, seconds: F64) {
  (heat, dial) = match setting {
    :off => (0.0, "l -4 3")
    :low => (0.5, "l 0 -5")
    :high => (1.0, "l 4 3")
  }

  iron = rgb(206, 208, 204).toward(rgb(255, 186, 128), heat)
  shadow(pen, 0.0, 12.0, 104.0, 14.0)
  for y in [-62.0, -8.0] { slab(pen, -82.0, y, 160.0, 8.0, (iron * 0.6).css()) }
  for x in [-66.0, 60.0] {
    slab(pen, x, 2.0, 7.0, 13.0, (iron * 0.6).css(), corner: 2.0)
  }

  for rib in 0..9 {
    left = -71.0 + F64(rib) * 16.0
    slab(pen, left, -76.0, 14.0, 84.0, (iron * 0.86).css(), corner: 7.0)
    slab(pen, left + 2.0, -74.0, 7.0, 78.0, iron.css(), corner: 4.0)
  }

  oval(pen, -80.0, -52.0, 8.0, 8.0, "#b8402f")
  line(pen, "M -80 -52 {dial}", "#fff3e0", 2.0)
  shape(pen, "M -76 {-radiator_height - 14.0} h 152 l 9 30 h -170 z", "#b98a5c")
  for slat in -4..4 {
    x = (F64(slat) + 0.5) * 18.0
    line(
      pen,
      "M {x * 0.92} {-radiator_height - 10.0} L {x} {11.0 - radiator_height}",
      "#6b4526",
      5.0,
    )
  }

  slab(pen, -85.0, 15.0 - radiator_height, 170.0, 6.0, "#8a6038", corner: 2.0)
  paint_shimmer(pen, heat, seconds)
}

fn paint_shimmer(pen: Pen, heat: F64, seconds: F64) {
  for wave in 0..5 {
    age = (seconds * 0.3 + F64(wave) * 0.41).floor_mod(1.0)
    color = rgb(255, 205, 150).faded(3.0 * heat * age * (1.0 - age))
    line(
      pen,
      "M {wave * 32 - 64} {-radiator_height - 16.0 - 60.0 * age} q -6 -7 0 -14 t 0 -14",
      color,
      2.2,
    )
  }
}

pub fn paint_cushion(pen: Pen, id: PieceId) {
  cloth = cushion_colors[Int(id) % cushion_colors.size]
  shadow(pen, 0.0, 14.0, 112.0, 34.0)
  shape(
    pen,
    "M -86 8 Q -92 30 -70 31 Q 0 38 70 31 Q 92 30 86 8 L 70 -30 H -70 Z",
    (cloth * 0.72).css(),
  )
  shape(
    pen,
    "M -88 16 Q -88 -14 -70 -38 Q 0 -48 70 -38 Q 88 -14 88 16 Q 0 30 -88 16 Z",
    cloth.css(),
  )
  oval(pen, 0.0, -10.0, 62.0, 21.0, (cloth * 1.08).css())
  line(pen, "M -88 16 Q 0 30 88 16", "#f3d9a0", 2.0)
  line(
    pen,
    "M -9 -10 l -16 -5 M 9 -10 l 16 -5 M -9 -7 l -18 6 M 9 -7 l 18 6",
    (cloth * 0.85).css(),
    1.5,
  )
  oval(pen, 0.0, -9.0, 5.0, 3.0, (cloth * 0.65).css())
  for x in [-88, 88] {
    line(pen, "M {x} 16 l -3 11 M {x} 16 v 12 M {x} 16 l 3 11", "#f3d9a0", 2.0)
  }
}

// It lies on the floor with its collar to the wall and its sleeves out.
pub fn paint_old_sweater(pen: Pen) {
  shadow(pen, 0.0, 6.0, 112.0, 38.0)
  line(pen, "M -48 -28 Q -80 -26 -84 6 M 48 -28 Q 78 -30 84 -2", "#587546", 20.0)
  line(pen, "M -93 10 l 17 2 M -93 15 l 16 2 M 76 3 l 17 -3 M 77 8 l 16 -3", "#f1ead0", 3.0)
  shape(pen, "M -56 -36 Q 0 -48 56 -36 Q 66 -6 66 22 H -66 Q -66 -6 -56 -36", "#668650")
  oval(pen, 0.0, -37.0, 23.0, 9.0, "#f1ead0")
  oval(pen, 0.0, -38.0, 16.0, 5.0, "#3d5430")
  paint_stitches(pen, -48, 50, -22, "#f1ead0")
  paint_stitches(pen, -53, 55, -12, "#d9674e")
}

// The hem is rucked up into a fold, which she burrows behind.
pub fn paint_old_sweater_front(pen: Pen) {
  shape(
    pen,
    "M -68 2 Q -56 -16 -28 -8 Q 14 8 66 4 Q 74 18 68 30 Q 0 38 -68 30 Q -74 16 -68 2",
    "#779a5f",
  )
  paint_stitches(pen, -59, 60, 13, "#f1ead0")
  line(pen, "M -66 28 Q 0 36 66 28", "#f1ead0", 5.0)
}

fn paint_stitches(pen: Pen, from: Int, to: Int, y: Int, color: Str) {
  var path = ""
  for x in from..to by 11 { path.add("M {x} {y} l 3.5 5 l 3.5 -5 ") }
  line(pen, path, color, 2.0)
}

pub fn paint_basket(pen: Pen) {
  shadow(pen, 0.0, 22.0, 124.0, 40.0)
  oval(pen, 0.0, -8.0, 100.0, 42.0, "#c99a5b")
  oval(pen, 0.0, -7.0, 93.0, 36.0, "#7d552c")
  oval(pen, 0.0, 2.0, 90.0, 31.0, "#7f9bb5")
}

pub fn paint_basket_front(pen: Pen) {
  shape(pen, "M -100 -8 A 100 36 0 0 0 100 -8 L 95 14 A 95 34 0 0 1 -95 14 Z", "#b3834a")
  pen.set_line_dash([9.0, 7.0])
  for row in 1..=3 {
    pen.line_dash_offset = row * 8
    line(
      pen,
      "M {row - 99} {row * 6 - 8} A {99 - row} 35 0 0 0 {99 - row} {row * 6 - 8}",
      "#8a6033",
      2.2,
    )
  }

  pen.set_line_dash(List<F64>())
  line(pen, "M -98 -8 A 98 35 0 0 0 98 -8", "#d7ac6e", 6.0)
}
