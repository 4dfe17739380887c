// The row of her portraits, with an empty frame for each that's still to come.
import browser
import ./adoption { NameField, RaiseAnotherButton }
import ../dialogs
import ../kitten
import ../naming
import ../paint/portraits { paint_snapshot, snapshot_height, snapshot_width }
import ../rules/papers { Papers, title_of }
import ../rules/portrait { Portrait, Sitting }
import ../rules/winter { Winter }

pub view Album() {
  <section class="album" aria-labelledby="album-title">
    <header class="row">
      <hgroup>
        <h2 id="album-title">"{naming.name}'s first winter"</h2>
        <PapersLine papers={kitten.winter.papers}/>
      </hgroup>
      <NameField/>
      if not kitten.winter.is_over() { <RaiseAnotherButton/> }
    </header>
    <Portraits winter={kitten.winter} is_growing/>
  </section>
}

pub view Portraits(winter: Winter, is_growing: Bool = false) {
  <ol class.closed={not is_growing}>
    for portrait in Portrait.all() key portrait.day() {
      if portrait.day() <= winter.day() {
        <li><Snapshot portrait={portrait} winter={winter}/></li>
      } else if is_growing {
        <li><EmptyFrame portrait={portrait}/></li>
      }
    }
  </ol>
}

pub view PapersLine(papers: Papers) {
  <p class="papers">
    "No. {papers.number}"
    if papers.littermate is some(other) {
      ", who shares the winter of {title_of(other.number, other.name)}"
    }
  </p>
}

view Snapshot(portrait: Portrait, winter: Winter) {
  <button
    class="plain snapshot"
    aria-label="Open the {portrait.title()} portrait"
    on.click={dialogs.open_on_top(:portrait(Sitting { number: winter.papers.number, portrait }))}
  >
    <Thumbnail portrait={portrait} winter={winter}/>
    <strong>{portrait.title()}</strong>
    <small class="caption">{portrait.caption(winter)}</small>
  </button>
}

// It's painted just once, since a portrait never changes.
pub view Thumbnail(portrait: Portrait, winter: Winter) {
  fn paint(canvas: HTMLCanvasElement) {
    if canvas.get_context("2d") is some(pen) { paint_snapshot(pen, portrait, winter) }
  }

  <canvas
    key={(winter.id(), portrait)}
    width={snapshot_width}
    height={snapshot_height}
    aria-hidden="true"
    on.mount={paint(element)}
  ></canvas>
}

view EmptyFrame(portrait: Portrait) {
  days_left = portrait.day() - kitten.winter.day()

  <div class="waiting">
    <strong>{portrait.title()}</strong>
    <small>"in {days_left.with_noun("day", "days")}"</small>
  </div>
}
