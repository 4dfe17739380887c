// A close look at the kitten.
import browser
import ../body/poses { posing }
import ../game
import ../paint/camera { Camera, Point }
import ../paint/cat { Model, paint_cat }
import ../paint/looks

pub view CloseUp() {
  fn paint(canvas: HTMLCanvasElement) {
    pen = canvas.get_context("2d") else return
    camera = Camera(0.0, 0.2, Point { x: 420.0, y: 570.0 }, 15.0)
    tufts = looks.fur(game.winter.coat, game.winter.day())
    paint_cat(pen, Model { skeleton: posing(camera.near), tufts, eyes: :open }, camera)
  }

  <canvas
    id="close-up"
    width="800"
    height="640"
    role="img"
    aria-label="{game.name}, close up"
    on.mount={paint(element)}
  ></canvas>
}
