// The living picture of the room.
import browser
import ../game
import ../paint/scene { Scene, paint_scene }
import ../paint/stage
import ../paint/windows { Outlook, color_of }

fn animate(canvas: HTMLCanvasElement) {
  pen = canvas.get_context("2d") else return
  loop {
    now = await Window.next_frame()
    weather = game.winter.weather()
    outlook = Outlook {
      weather,
      day: game.winter.day(),
      sky_color: color_of(weather.sky),
      seconds: now / 1000.0,
    }

    scale = fit_to_screen(canvas)
    pen.set_transform(scale, 0, 0, scale, 0, 0)
    paint_scene(pen, Scene { pieces: game.home.room.pieces, outlook })
  }
}

// Gives the canvas a pixel for each of the screen's, and returns how many there are to a unit.
fn fit_to_screen(canvas: HTMLCanvasElement) -> F64 {
  width = (F64(canvas.client_width) * window.device_pixel_ratio).to_int_clamped(1, 2400)
  scale = F64(width) / stage.width
  if canvas.width != width {
    canvas.width = width
    canvas.height = (stage.height * scale).ceil()
  }

  scale
}

pub view RoomPicture() {
  <div class="room">
    <canvas id="room" role="img" aria-label="The room" on.mount={await animate(element)}></canvas>
  </div>
}
