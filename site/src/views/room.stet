// The living picture of the room.
import browser
import ../clock
import ../arranging
import ../rules/beds { bed_in }
import ../rules/pieces { Piece }
import ../rules/tags { Tag, label_of, tag_of }
import ../rules/room { PieceId }
import ../body/walker { Walker }
import ../paint/cast { Cast }
import ../rules/choice { Nap }
import ../game
import ../home
import ../kitten
import ../naming
import ../paint/scene { Scene, paint_scene }
import ../paint/stage
import ../paint/windows { Outlook, color_of }

const key_step = 20

fn animate(canvas: HTMLCanvasElement) {
  pen = canvas.get_context("2d") else return
  var cast = Cast(), walker = entrance(game.today.nap)
  var sky_color = color_of(kitten.winter.weather().sky), age = 0.0
  var last_frame = await Window.next_frame()
  loop {
    now = await Window.next_frame()
    seconds = min(now - last_frame, 250.0) / 1000.0
    last_frame = now

    nap = shown_nap()
    is_still = Window.matches_media("(prefers-reduced-motion: reduce)")
    if not is_still { age += seconds }

    // A hurried day is too short to walk anywhere in, so those days are shown as a time lapse.
    if is_still or clock.pace == :hurrying {
      walker = Walker.asleep_in(nap, stage.lift(nap.bed.bedding))
    } else {
      walker.advance(nap, stage.lift(nap.bed.bedding), seconds)
    }

    weather = kitten.winter.weather()
    sky_color = sky_color.toward(color_of(weather.sky), min(3.0 * seconds, 1.0))
    outlook = Outlook { weather, day: kitten.winter.day(), sky_color, seconds: age }
    scale = fit_to_screen(canvas)
    pen.set_transform(scale, 0, 0, scale, 0, 0)
    paint_scene(
      pen,
      Scene { room: arranging.shown_room, outlook, walker },
      edit cast,
      kitten.winter,
      home.sweater,
    )
  }
}

// Today's nap, with its bed wherever that's being dragged.
fn shown_nap() -> Nap {
  nap = game.today.nap
  id = nap.bed.piece else return nap
  Nap { ..nap, bed: bed_in(id, arranging.shown_room.pieces[id]) }
}

// She comes in from the left when the page opens.
fn entrance(nap: Nap) -> Walker {
  Walker { nap, x: -80.0, depth: 300.0, height: 0.0, turn: 0.0, lying: 0.0 }
}

// Gives the canvas a pixel for each of the screen's, and returns how many there are to a unit.
fn fit_to_screen(canvas: HTMLCanvasElement) -> F64 {
  width = (F64(canvas.client_width) * window.device_pixel_ratio).to_int_clamped(1, 2400)
  scale = F64(width) / stage.width
  height = (stage.height * scale).ceil().to_int_clamped()
  if canvas.width != width or canvas.height != height {
    canvas.width = width
    canvas.height = height
  }

  scale
}

pub view RoomPicture() {
  <div class="room">
    <canvas
      id="room"
      role="img"
      aria-label="The room, where {naming.name} sleeps {game.bed_phrase}"
      on.mount={await animate(element)}
      on.pointerdown={arranging.select(none)}
    ></canvas>
    for id, piece in arranging.shown_room.pieces key id {
      <Handle id={id} piece={piece}/>
      if tag_of(arranging.shown_room, id) is some(tag) { <PieceTag tag={tag} piece={piece}/> }
    }
  </div>
}

fn steer(id: PieceId, event: KeyEvent) {
  match event.key {
    "ArrowLeft" => arranging.nudge(id, -key_step, 0)
    "ArrowRight" => arranging.nudge(id, key_step, 0)
    "ArrowUp" => arranging.nudge(id, 0, -key_step)
    "ArrowDown" => arranging.nudge(id, 0, key_step)
    "Delete" | "Backspace" => arranging.remove(id)
    else => return
  }

  event.prevent_default()
}

view Handle(id: PieceId, piece: Piece) {
  box = stage.handle_of(piece)

  <button
    class="plain handle"
    aria-label={label_of(arranging.shown_room, id)}
    aria-description="The arrow keys move it."
    aria-pressed={arranging.selected == id}
    style.left="{100.0 * box.left / stage.width}%"
    style.top="{100.0 * box.top / stage.height}%"
    style.width="{100.0 * box.width / stage.width}%"
    style.height="{100.0 * box.height / stage.height}%"
    style.z-index="{piece.place.depth}"
    on.click={arranging.select(id)}
    on.keydown={steer(id, event)}
    on.pointerdown={arranging.pick_up(id, event)}
    on.pointermove={arranging.carry(event)}
    on.pointerup={arranging.put_down(event)}
    on.pointercancel={arranging.put_back()}
  ></button>
}

// It's no wider than its piece, so it stays in the picture and off the piece beside it. Only its
// words are cut short, and a screen reader gets them whole from the handle.
view PieceTag(tag: Tag, piece: Piece) {
  foot = stage.foot_of_tag(piece, arranging.shown_room, shown_nap().bed.place)

  <span
    class="tag"
    aria-hidden="true"
    style.left="{100.0 * foot.x / stage.width}%"
    style.bottom="{100.0 * (stage.height - foot.y) / stage.height}%"
    style.max-width="{100.0 * F64(piece.kind.width) / stage.width}%"
  >
    <span class="words" dir="auto">{tag.words}</span>
    if tag.number is some(number) { <span class="number">{number}</span> }
  </span>
}
