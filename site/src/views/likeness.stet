// Her portrait in separate pictures, whose words are the page's own and so stay readable at any
// size.
import browser
import ../paint/cat { Tuft }
import ../paint/face { Eyes }
import ../paint/portraits { Angle, likeness_height, likeness_width, paint_likeness }

// It's painted just once, so it needs a key if its tufts may change.
pub view Likeness(tufts: List<Tuft>, angles: [Angle], subject: Str, eyes: Eyes = :open) {
  fn paint(canvas: HTMLCanvasElement, angle: Angle) {
    if canvas.get_context("2d") is some(pen) { paint_likeness(pen, tufts, angle, eyes) }
  }

  <div class="likeness">
    for angle in angles {
      <figure class="seen-{angle.name}">
        <canvas
          width={likeness_width}
          height={likeness_height}
          role="img"
          aria-label="{subject}, {angle.label}"
          on.mount={paint(element, angle)}
        ></canvas>
        <figcaption>{angle.label}</figcaption>
      </figure>
    }
  </div>
}
