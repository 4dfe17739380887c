// Her latest portrait hangs on the wall, wherever the windows leave space for it.
import browser
import ./stage
import ../body/poses { posed }
import ../rules/calendar { Day }
import ../rules/papers { CatId }
import ../rules/portrait { latest_by }
import ../rules/room { Room }
import ../rules/winter { Winter }
import ./brush { Pen, line, oval }
import ./camera { Camera, Point }
import ./cat { Model }
import ./looks
import ./sprite { Sprite, tilt }

const hooks = [440, 120, 840, 280, 680]
const clearance = 160
const middle = 108.0
const scale = 2.7
const turn = -1.2

pub type WallPicture { sitter: Sprite<(CatId, Day)> }

pub fn WallPicture.new() -> WallPicture { WallPicture { sitter: Sprite.new() } }

fn free_hook(room: Room) -> Int? {
  hooks.first_where(
    x => room.pieces.all(
      (_, piece) => piece.kind != :sill or (piece.place.x - x).abs() >= clearance
    )
  )
}

pub fn WallPicture.paint(edit self, pen: Pen, room: Room, winter: Winter) {
  x = F64(free_hook(room) else return)
  day = latest_by(winter.day()).day()
  @sitter.refresh((winter.id(), day), turn, scale * stage.zoom(pen), () => Model {
    skeleton: posed(:sitting, Camera(turn, tilt, Point { x: 0.0, y: 0.0 }, scale).near),
    tufts: looks.fur(winter.coat, day),
    eyes: :open,
  })

  line(pen, "M {x - 24.0} {middle - 56.0} l 24 -26 l 24 26", "#2b4344", 1.5)
  oval(pen, x, middle - 82.0, 3.0, 3.0, "#d8b46a")
  oval(pen, x + 2.0, middle + 5.0, 55.0, 68.0, "#10201f40")
  oval(pen, x, middle, 54.0, 67.0, "#d8b46a")
  oval(pen, x, middle, 49.0, 62.0, "#a9823d")
  oval(pen, x, middle, 46.0, 59.0, "#8a5560")
  @sitter.stamp(pen, Point { x: x + 2.0, y: middle + 38.0 }, scale, 0.0)
}
