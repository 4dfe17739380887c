// Reading and pointing at the pictures. A point is given in its picture's own units, which are the
// same however large that's shown.
import test_tabs { BrowserTab, TestColor, css }

pub table Canvas | width: F64 {
  room           | 960.0
  close_up       | 800.0
  print          | 1800.0
  likeness       | 680.0
  thumbnail      | 360.0
}

// How many of the screen's pixels there are to a unit.
pub fn scale_of(tab: BrowserTab, selector: Str, canvas: Canvas) -> F64 {
  tab.bounding_box(css(selector)).width / canvas.width
}

pub fn color_on(tab: BrowserTab, selector: Str, canvas: Canvas, x: F64, y: F64) -> TestColor {
  scale = scale_of(tab, selector, canvas)
  tab.color_at(css(selector), x * scale, y * scale)
}

fn point_on(tab: BrowserTab, selector: Str, canvas: Canvas, x: F64, y: F64) {
  scale = scale_of(tab, selector, canvas)
  tab.point_at(css(selector), x * scale, y * scale)
}

pub fn room_color(tab: BrowserTab, x: F64, y: F64) -> TestColor {
  color_on(tab, "#room", :room, x, y)
}

pub fn point_in_room(tab: BrowserTab, x: F64, y: F64) { point_on(tab, "#room", :room, x, y) }

pub fn close_up_color(tab: BrowserTab, x: F64, y: F64) -> TestColor {
  color_on(tab, "#close-up", :close_up, x, y)
}

pub fn point_in_close_up(tab: BrowserTab, x: F64, y: F64) {
  point_on(tab, "#close-up", :close_up, x, y)
}

// Her right flank is at 340, and her left is at 1460.
pub fn flank_in_print(tab: BrowserTab, x: F64) -> TestColor {
  color_on(tab, "#print", :print, x, 380.0)
}

// The tail of the lower cat, in the thumbnail that's in `within`.
pub fn tail_in_thumbnail(tab: BrowserTab, within: Str) -> TestColor {
  color_on(tab, "{within} canvas", :thumbnail, 61.0, 292.0)
}
