// The living picture of the room.
import browser
import ../body/walker { Walker }
import ../paint/cast { Cast }
import ../rules/choice { Nap }
import ../game
import ../paint/scene { Scene, paint_scene }
import ../paint/stage
import ../paint/windows { Outlook, color_of }

fn animate(canvas: HTMLCanvasElement) {
  pen = canvas.get_context("2d") else return
  var cast = Cast(), walker = entrance(game.today.nap)
  var sky_color = color_of(game.winter.weather().sky), age = 0.0
  var last_frame = await Window.next_frame()
  loop {
    now = await Window.next_frame()
    seconds = min(now - last_frame, 250.0) / 1000.0
    last_frame = now

    nap = game.today.nap
    if Window.matches_media("(prefers-reduced-motion: reduce)") {
      walker = Walker.asleep_in(nap, stage.lift(nap.bed.bedding))
    } else {
      walker.advance(nap, stage.lift(nap.bed.bedding), seconds)
      age += seconds
    }

    weather = game.winter.weather()
    sky_color = sky_color.toward(color_of(weather.sky), min(3.0 * seconds, 1.0))
    outlook = Outlook { weather, day: game.winter.day(), sky_color, seconds: age }
    scale = fit_to_screen(canvas)
    pen.set_transform(scale, 0, 0, scale, 0, 0)
    paint_scene(
      pen,
      Scene { room: game.home.room, outlook, walker },
      edit cast,
      game.winter,
      game.home.sweater,
    )
  }
}

// She comes in from the left when the page opens.
fn entrance(nap: Nap) -> Walker {
  Walker { nap, x: -80.0, depth: 300.0, height: 0.0, turn: 0.0, lying: 0.0 }
}

// Gives the canvas a pixel for each of the screen's, and returns how many there are to a unit.
fn fit_to_screen(canvas: HTMLCanvasElement) -> F64 {
  width = (F64(canvas.client_width) * window.device_pixel_ratio).to_int_clamped(1, 2400)
  scale = F64(width) / stage.width
  if canvas.width != width {
    canvas.width = width
    canvas.height = (stage.height * scale).ceil()
  }

  scale
}

pub view RoomPicture() {
  <div class="room">
    <canvas id="room" role="img" aria-label="The room" on.mount={await animate(element)}></canvas>
  </div>
}
