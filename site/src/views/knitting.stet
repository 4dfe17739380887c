// The dialog in which her sweater is knitted.
import browser
import widgets/dialog
import ../body/poses { posed }
import ../dialogs
import ../home
import ../kitten
import ../naming
import ../needles
import ../paint/camera { Point }
import ../paint/cat { Model }
import ../paint/looks
import ../paint/studio
import ../rules/sweater { Pattern, Stitch, Sweater, columns, rows, stitch_count }

live chart = needles.knitting.chart

fn set_open(stitches: [Stitch], is_open: Bool) {
  if stitches.any(stitch => @chart.is_open[stitch] != is_open) {
    needles.knit_stitches(stitches, is_open)
  }
}

fn dress(sweater: Sweater?) {
  home.dress(sweater)
  dialogs.close()
}

pub view KnittingDialog() {
  task paint_fitting {
    restart on @chart

    await next_draw()
    pen = document.element("canvas#fitting").get_context("2d") else return
    camera = studio.camera(:standing, 0.0)
    tufts = looks.dressed(looks.fur(kitten.winter.coat, kitten.winter.day()), @chart)
    pen.clear_rect(0, 0, studio.width, studio.height)
    studio.paint_model(
      pen,
      Model { skeleton: posed(:standing, camera.near), tufts, eyes: :open },
      camera,
    )
  }

  <dialog.Dialog class="knitting" aria-labelledby="knitting-title" on.close={dialogs.close()}>
    <h2 id="knitting-title">"Knit {naming.name} a sweater"</h2>
    <p class="muted">
      "Wool keeps her pale, and every hole lets the cold in. Draw on the chart, leave the sweater on"
      " for a month or so, and the pattern will grow into her fur."
    </p>
    <div class="bench">
      <Chart/>
      <canvas
        id="fitting"
        class="studio"
        width={studio.width}
        height={studio.height}
        role="img"
        aria-label="{naming.name} trying it on"
      ></canvas>
    </div>
    <div class="segmented" role="group" aria-label="Patterns">
      for pattern in Pattern.all {
        <Choice label={pattern.label} sweater={pattern.sweater()}/>
      }
      <Choice label="Your own" sweater={needles.knitting.own}/>
    </div>
    <footer class="row">
      if home.sweater is not none { <button on.click={dress(none)}>"Take hers off"</button> }
      <button class="ghost end" on.click={dialogs.close()}>"Close"</button>
      <button class="primary" disabled={home.sweater == @chart} on.click={dress(@chart)}>
        "Put it on her"
      </button>
    </footer>
  </dialog.Dialog>
}

view Choice(label: Str, sweater: Sweater?) {
  <button
    class="small"
    disabled={sweater is none}
    aria-pressed={sweater == @chart}
    on.click={if sweater is some(chosen) { needles.knit(chosen) }}
  >
    {label}
  </button>
}

// Where the pointer is, in stitches from the chart's top left corner.
fn point_of(event: PointerEvent) -> Point {
  Point { x: event.x / event.width * F64(columns), y: event.y / event.height * F64(rows) }
}

fn stitch_at(point: Point) -> Stitch? {
  column = try point.x.floor().to_int(0, columns - 1)
  row = try point.y.floor().to_int(0, rows - 1)
  row * columns + column
}

// A quick pointer is reported only every few stitches, so the line between is walked in steps.
fn stitches_between(from: Point, to: Point) -> List<Stitch> {
  steps = max((to.x - from.x).abs(), (to.y - from.y).abs()).ceil().to_int_clamped(1, 1000)
  List
    .filled_by(steps + 1, step => from + (to - from) * (F64(step) / F64(steps)))
    .filter_map(stitch_at)
}

// `opens` says whether it's opening stitches or closing them.
data Stroke { opens: Bool, reached: Point }

view Chart() {
  // Each pointer that's down has its own, under its id.
  var strokes = Map<Int, Stroke>()

  // The Tab key stops at only this stitch, and the arrow keys go to the others.
  var cursor: Stitch = 0

  fn start_stroke(event: PointerEvent) {
    stitch = stitch_at(point_of(event)) else return
    if event.button != 0 { return }
    @strokes[event.id] = Stroke { opens: not @chart.is_open[stitch], reached: point_of(event) }
    follow_stroke(event)
  }

  fn follow_stroke(event: PointerEvent) {
    Stroke { opens, reached } = @strokes.get(event.id) else return
    set_open(stitches_between(reached, point_of(event)), opens)
    @strokes[event.id] = Stroke { opens, reached: point_of(event) }
  }

  fn end_stroke(event: PointerEvent) { _ = @strokes.swap_remove(event.id) }

  fn move_cursor(event: KeyEvent) {
    step = match event.key {
      "ArrowLeft" => -1
      "ArrowRight" => 1
      "ArrowUp" => -columns
      "ArrowDown" => columns
      else => return
    }

    event.prevent_default()
    @cursor = Stitch.of(@cursor + step) else return
    Window.focus("stitch-{@cursor}")
  }

  <div
    class="chart"
    role="group"
    aria-label="The chart"
    on.pointerdown={start_stroke(event)}
    on.pointermove={follow_stroke(event)}
    on.pointerup={end_stroke(event)}
    on.pointercancel={end_stroke(event)}
    on.keydown={move_cursor(event)}
  >
    for stitch in 0..stitch_count {
      <button
        id="stitch-{stitch}"
        class="plain stitch"
        tabindex={if stitch == @cursor { 0 } else { -1 }}
        aria-label="Hole in row {stitch / columns + 1}, column {stitch % columns + 1}"
        aria-pressed={@chart.is_open[stitch]}
        on.focus={@cursor = stitch}
        // A pointer's click has already been counted as a stroke.
        on.click={if event.click_count == 0 { set_open([stitch], not @chart.is_open[stitch]) }}
      ></button>
    }
  </div>
}
