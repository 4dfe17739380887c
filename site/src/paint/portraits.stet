// The pictures in her album. Each shows both of her sides, and never her sweater.
import browser
import ../body/poses { Posture, posed }
import ../rules/portrait { Portrait }
import ../rules/winter { Winter }
import ./brush { Pen, glow, slab }
import ./camera { Camera, Point }
import ./cat { Model, Tuft }
import ./colors { rgb }
import ./face { Eyes }
import ./looks
import ./studio { paint_model }

pub const snapshot_width = 360.0
pub const snapshot_height = 480.0
pub const print_width = 1800.0
pub const print_height = 800.0
pub const likeness_width = 680.0
pub const likeness_height = 570.0

// `turn` is in degrees, and `middle` is how far across a likeness she stands.
pub table Angle | label: Str       | posture: Posture | turn: F64 | middle: F64 {
  right         | "her right side" | :standing        | 0.0       | 360.0
  left          | "her left side"  | :standing        | 180.0     | 320.0
  front         | "from the front" | :sitting         | 76.0      | 350.0
}

pub const both_sides = [Angle.right, Angle.left]

const serif = `"Iowan Old Style", "Palatino Linotype", Palatino, Georgia, serif`

fn paint_view(
  pen: Pen,
  tufts: List<Tuft>,
  angle: Angle,
  floor: Point,
  scale: F64,
  eyes: Eyes = :open,
) {
  camera = Camera(-angle.turn.to_radians(), 0.16, floor, scale)
  paint_model(pen, Model { skeleton: posed(angle.posture, camera.near), tufts, eyes }, camera)
}

fn paint_backcloth(pen: Pen, width: F64, height: F64) {
  slab(pen, 0.0, 0.0, width, height, "#456967")
  glow(pen, width / 2.0, height * 0.45, width * 0.75, height * 0.8, rgb(134, 168, 162), 1.0)
}

pub fn paint_snapshot(pen: Pen, portrait: Portrait, winter: Winter) {
  tufts = looks.fur(winter.coat, portrait.day())
  paint_backcloth(pen, snapshot_width, snapshot_height)
  paint_view(pen, tufts, :left, Point { x: 174.0, y: 232.0 }, 6.4)
  paint_view(pen, tufts, :right, Point { x: 186.0, y: 454.0 }, 6.4)
}

pub fn paint_likeness(pen: Pen, tufts: List<Tuft>, angle: Angle, eyes: Eyes) {
  paint_backcloth(pen, likeness_width, likeness_height)
  paint_view(pen, tufts, angle, Point { x: angle.middle, y: 520.0 }, 14.5, eyes: eyes)
}

// The large picture has its words on it, so that it can be saved and shown to someone.
pub fn paint_print(pen: Pen, portrait: Portrait, winter: Winter, name: Str) {
  tufts = looks.fur(winter.coat, portrait.day())
  paint_backcloth(pen, print_width, print_height)
  paint_view(pen, tufts, :right, Point { x: 380.0, y: 600.0 }, 14.5)
  paint_view(pen, tufts, :front, Point { x: 910.0, y: 590.0 }, 15.5)
  paint_view(pen, tufts, :left, Point { x: 1420.0, y: 600.0 }, 14.5)

  pen.text_align = :center
  pen.fill_style = "#fff6e4"
  pen.font = "bold 54px {serif}"
  pen.fill_text("{name} · {portrait.title()}", print_width / 2.0, 748, max_width: 900)
  pen.font = "italic 32px {serif}"
  pen.fill_text(Angle.right.label, 340, 700)
  pen.fill_text(Angle.left.label, 1460, 700)
}
