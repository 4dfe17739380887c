// A close look at the kitten, who can be turned round and posed.
import browser
import widgets/tabs
import ../body/figure { figure }
import ../body/poses { Posture, posed }
import ../paint/camera { Point }
import ../paint/cat { Model, Tuft, patch_under }
import ../paint/looks
import ../paint/studio
import ../rules/coat { Warmth }
import ../rules/skin { Patch, Site, site_of }
import ../rules/winter { Winter }
import ./legend { Legend, Lens }
import ./patch { PatchStory }

// A press that moves fewer pixels than this picks a patch, and doesn't turn her.
const tap_slack = 5.0

const degrees_per_pixel = 0.7
const degrees_per_key = 15

// `start_turn` is how she was turned when the pointer went down.
data Press { pointer: Int, x: F64, start_turn: Int, has_moved: Bool = false }

// Only the present kitten has a `warmth`, which is today's. Each id in it starts with `prefix`.
pub view CloseUp(name: Str, winter: Winter, warmth: Warmth? = none, prefix: Literal = "") {
  var lens = Lens.coat
  var posture = Posture.standing
  var pinned: Patch = Site { part: :trunk, ring: 26, spoke: 46 }.patch()
  var press: Press? = none

  // In degrees. She shows her right side at 0, her face at 90 and her left side at 180.
  var turn = 0

  live camera = studio.camera(@posture, F64(@turn))
  live skeleton = posed(@posture, @camera.near)

  live tufts: List<Tuft> = match @lens {
    :coat => looks.fur(winter.coat, winter.day())
    :warmth => looks.thermal(warmth else panic("this lens is only offered with a warmth"))
    :regions => looks.regions()
  }

  task repaint {
    restart on @camera, @skeleton, @tufts, @pinned

    await next_draw()
    canvas = document.element("#{prefix}close-up").as<HTMLCanvasElement>() else return
    pen = canvas.get_context("2d") else return
    model = Model {
      skeleton: @skeleton,
      tufts: @tufts,
      eyes: if @posture.is_awake() { :open } else { :shut },
    }

    pen.clear_rect(0, 0, studio.width, studio.height)
    studio.paint_model(pen, model, @camera)
    studio.paint_pin(pen, figure(@skeleton), @pinned, @camera)
  }

  fn turn_to(angle: Int) { @turn = (angle + 90).floor_mod(360) - 90 }

  fn start_press(event: PointerEvent) {
    if event.button == 0 {
      @press = Press { pointer: event.id, x: event.x, start_turn: @turn }
    }
  }

  fn follow_press(event: PointerEvent) {
    if edit @press is some(press) and press.pointer == event.id {
      if (event.x - press.x).abs() > tap_slack { press.has_moved = true }
      turned = ((press.x - event.x) * degrees_per_pixel).to_int_clamped(-3600, 3600)
      if press.has_moved { turn_to(press.start_turn + turned) }
    }
  }

  fn end_press(event: PointerEvent) {
    if @press?.pointer != event.id { return }
    ended = @press.take() else return
    if ended.has_moved { return }
    point = Point { x: event.x, y: event.y } * (studio.width / event.width)
    @pinned = patch_under(point, figure(@skeleton), @camera) else @pinned
  }

  // The ring moves over her skin and not over the picture, so it can reach every patch in any pose.
  fn steer(event: KeyEvent) {
    [round, round_back, rootward, tipward] = site_of(@pinned).neighbors()
    match event.key {
      "ArrowLeft" if event.shift => turn_to(@turn + degrees_per_key)
      "ArrowRight" if event.shift => turn_to(@turn - degrees_per_key)
      "ArrowLeft" => @pinned = rootward
      "ArrowRight" => @pinned = tipward
      "ArrowUp" => @pinned = round
      "ArrowDown" => @pinned = round_back
      else => return
    }

    event.prevent_default()
  }

  <section class="panel" aria-label="Close-up">
    <tabs.Tabs
      id="{prefix}lens"
      aria-label="What to show"
      items={Lens.all.filter(other => other != :warmth or warmth is not none)}
      selected={@lens}
      on.select={@lens = value}
    >
      view label(lens) { {lens.label} }
    </tabs.Tabs>
    <tabs.Panel id="{prefix}lens">
      <canvas
        id="{prefix}close-up"
        class="studio"
        width={studio.width}
        height={studio.height}
        role="application"
        tabindex="0"
        aria-label="{name}, close up"
        aria-description="The arrow keys move the ring, and with Shift they turn her."
        on.keydown={steer(event)}
        on.pointerdown={start_press(event)}
        on.pointermove={follow_press(event)}
        on.pointerup={end_press(event)}
        on.pointercancel={@press = none}
      ></canvas>
      <Legend lens={@lens}/>
    </tabs.Panel>
    <div class="row">
      <select aria-label="Pose" value={edit @posture}>
        for choice in Posture.all { <option value={choice.name}>{choice.label}</option> }
      </select>
      <div class="segmented" role="group" aria-label="Turn her">
        for (label, angle) in [("Left", 180), ("Front", 90), ("Right", 0)] key angle {
          <button class="small" aria-pressed={@turn == angle} on.click={@turn = angle}>
            {label}
          </button>
        }
      </div>
    </div>
    <PatchStory patch={edit @pinned} winter={winter} warmth={warmth} prefix={prefix}/>
  </section>
}
