// A cat takes too long to paint on every frame, so her picture is kept until she moves or changes.
import browser
import ./brush { Pen }
import ./camera { Camera, Point }
import ./cat { Model, paint_cat }

// How far down we look into the room.
pub const tilt = 0.38

// The sheet is this many centimeters each way, and this much of it is above the floor under her.
const span = 60.0
const headroom = 46.0

// `K` is whatever decides how the cat looks.
pub type Sprite<K: Equal + Owned + Copy> {
  sheet: HTMLCanvasElement,
  painted: (K, F64, Int)? = none,
}

pub fn Sprite.new<K: Equal + Owned + Copy>() -> Sprite<K> {
  Sprite { sheet: document.create_element("canvas") }
}

// `sharpness` is how many of the screen's pixels a centimeter will cover.
pub fn Sprite.refresh(edit self, key: K, turn: F64, sharpness: F64, model: fn() -> Model) {
  pixels = (span * sharpness).ceil().to_int_clamped(1, 2000)
  if @painted == (key, turn, pixels) { return }
  @painted = (key, turn, pixels)
  @sheet.width = pixels
  @sheet.height = pixels
  pen = @sheet.get_context("2d") else return
  scale = F64(pixels) / span
  paint_cat(pen, model(), Camera(turn, tilt, Point { x: span / 2.0, y: headroom } * scale, scale))
}

// `breath` goes from -1 to 1, and swells her a little.
pub fn Sprite.stamp(self, pen: Pen, foot: Point, scale: F64, breath: F64) {
  tall = scale * (1.0 + 0.016 * breath)
  pen.draw_image(
    @sheet,
    foot.x - span / 2.0 * scale,
    foot.y - headroom * tall,
    span * scale,
    span * tall,
  )
}
