// The wall and the floor, and the warmth and chill that lie on them.
import ../rules/climate { felt_at }
import ../rules/pieces { Piece }
import ../rules/scatter { wobble }
import ./brush { Pen, glow, line, shape, slab }
import ./colors { rgb }
import ./stage { wall_foot }

const panel_top = 214.0
const board_height = 25.0

pub fn paint_backdrop(pen: Pen) {
  paint_wallpaper(pen)
  paint_paneling(pen)
  paint_floorboards(pen)
}

fn paint_wallpaper(pen: Pen) {
  slab(pen, 0.0, 0.0, stage.width, panel_top, "#4d7472")
  var sprigs = ""
  for column in 0..=20 {
    for row in 0..4 {
      (x, y) = (column * 48, 30 + row * 52 + column % 2 * 26)
      sprigs.add(
        "M {x} {y} q -8 -2 -8 -10 q 8 2 8 10 q 8 -2 8 -10 q -8 2 -8 10 m 0 -7 q -4 -6 0 -11 q 4 5 0 11 "
      )
    }
  }

  shape(pen, sprigs, "#5f8884")
}

fn paint_paneling(pen: Pen) {
  slab(pen, 0.0, panel_top, stage.width, wall_foot - panel_top, "#3c5c5c")
  for panel in 0..8 {
    line(pen, "M {14 + panel * 120} {panel_top + 22.0} h 92 v 72 h -92 z", "#334f50", 2.0)
  }

  slab(pen, 0.0, panel_top - 4.0, stage.width, 9.0, "#2f4a4b")
  slab(pen, 0.0, wall_foot - 20.0, stage.width, 20.0, "#2b4344")
}

fn paint_floorboards(pen: Pen) {
  for row in 0..8 {
    top = wall_foot + F64(row) * board_height
    for board in 0..5 {
      left = F64(board) * 260.0 - F64(row * 97 % 260)
      wood = rgb(170, 122, 82) * (0.9 + 0.016 * F64(row) + 0.03 * wobble(row * 5 + board, 10))
      slab(pen, left, top, 261.0, board_height + 1.0, wood.css())
      line(pen, "M {left} {top + board_height} V {top} h 260", "#5a382250", 1.0)
    }
  }

  slab(pen, 0.0, wall_foot, stage.width, 5.0, "#2a180d38")
}

// A radiator stands in a pool of orange, and a draft leaves a pool of blue.
pub fn paint_climate(pen: Pen, piece: Piece) {
  (x, strength) = (F64(piece.place.x), felt_at(piece.place, piece))
  if piece.kind == :radiator {
    glow(pen, x, wall_foot - 20.0, 330.0, 200.0, rgb(255, 150, 60), 0.6 * strength)
  }

  if piece.kind == :sill {
    glow(pen, x, wall_foot - 10.0, 320.0, 190.0, rgb(150, 205, 255), 0.5 * strength)
  }
}
