// Short ways to paint plain shapes.
import browser
import math { tau }
import ./colors { Color }

pub type Pen = CanvasRenderingContext2D

pub fn oval(pen: Pen, x: F64, y: F64, across: F64, down: F64, color: Str) {
  pen.fill_style = color
  pen.begin_path()
  pen.ellipse(x, y, across, down, 0, 0, tau)
  pen.fill()
}

pub fn slab(pen: Pen, left: F64, top: F64, width: F64, height: F64, color: Str, corner: F64 = 0.0) {
  pen.fill_style = color
  pen.begin_path()
  pen.round_rect(left, top, width, height, corner)
  pen.fill()
}

// `path` is in the notation of SVG.
pub fn shape(pen: Pen, path: Str, color: Str) {
  pen.fill_style = color
  pen.fill(Path2D(path))
}

pub fn line(pen: Pen, path: Str, color: Str, thickness: F64) {
  pen.stroke_style = color
  pen.line_width = thickness
  pen.line_cap = :round
  pen.line_join = :round
  pen.stroke(Path2D(path))
}

// An oval of light or shadow, which fades to nothing at its edge.
pub fn glow(pen: Pen, x: F64, y: F64, across: F64, down: F64, color: Color, opacity: F64) {
  pen.save()
  pen.transform(across, 0, 0, down, x, y)
  fade = pen.create_radial_gradient(0, 0, 0, 0, 0, 1)
  fade.add_color_stop(0, color.faded(opacity))
  fade.add_color_stop(0.5, color.faded(opacity * 0.55))
  fade.add_color_stop(1, color.faded(0.0))
  pen.fill_style = fade
  pen.fill_rect(-1, -1, 2, 2)
  pen.restore()
}

pub fn shadow(pen: Pen, x: F64, y: F64, across: F64, down: F64) {
  glow(pen, x, y, across, down, Color { red: 40.0, green: 20.0, blue: 10.0 }, 0.5)
}
