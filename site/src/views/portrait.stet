// One portrait at full size, with the habits that made it.
import browser
import icons { Icon }
import widgets/dialog
import widgets/toasts
import ../dialogs
import ../game
import ../paint/looks
import ../paint/portraits { Angle, paint_print, print_height, print_width }
import ../rules/cats { Cat }
import ../rules/portrait { Portrait, Sitting, taken_by }
import ../rules/winter { Winter }
import ./comparing { compare }
import ./likeness { Likeness }
import ./shades { Shades }

// Below this width, the words on the print are too small to read.
const narrow = "(max-width: 760px)"

fn download(portrait: Portrait, cat: Cat) {
  sheet = document.create_element("canvas")
  sheet.width = print_width.to_int_clamped()
  sheet.height = print_height.to_int_clamped()
  if sheet.get_context("2d") is some(pen) { paint_print(pen, portrait, cat.winter, cat.name) }
  file_name = "{cat.name} - {portrait.title()}.png"
  picture = await sheet.blob("image/png")
    else return toasts.show("This browser couldn't save the picture.", kind: :error)
  Files.download(File([picture], file_name, type: "image/png"))
}

pub view PortraitDialog(sitting: Sitting) {
  live cat = game.cat(sitting.number)

  if @cat is some(cat) {
    <Print key={sitting.number} cat={cat} portrait={sitting.portrait}/>
  }
}

view Print(cat: Cat, portrait: Portrait) {
  live taken = taken_by(cat.winter.day())
  live earlier = @taken.last_where(other => other.day() < portrait.day())
  live later = @taken.first_where(other => other.day() > portrait.day())

  fn show(other: Portrait?) {
    if other is some(shown) {
      dialogs.change_to(:portrait(Sitting { number: cat.winter.papers.number, portrait: shown }))
    }
  }

  <dialog.Dialog class="portrait" aria-labelledby="portrait-title" on.close={dialogs.close()}>
    <header class="row">
      <h2 id="portrait-title">"The {portrait.title()} portrait"</h2>
      <button
        class="icon end"
        aria-label="Earlier portrait"
        disabled={@earlier is none}
        on.click={show(@earlier)}
      >
        <Icon name={icons.chevron_left}/>
      </button>
      <button
        class="icon"
        aria-label="Later portrait"
        disabled={@later is none}
        on.click={show(@later)}
      >
        <Icon name={icons.chevron_right}/>
      </button>
      <button on.click={compare(Sitting { number: cat.winter.papers.number, portrait })}>
        "Compare"
      </button>
      <button on.click={await download(portrait, cat)}><Icon name={icons.download}/>"Save"</button>
      <button class="primary" autofocus on.click={dialogs.close()}>"Close"</button>
    </header>
    <Picture key={portrait} cat={cat} portrait={portrait}/>
    <div class="notes">
      <div>
        <h3>"What her coat says"</h3>
        for remark in portrait.remarks(cat.winter) { <p class="remark">{remark}</p> }
      </div>
      if portrait != :arrival { <Habits portrait={portrait} winter={cat.winter}/> }
    </div>
    <details>
      <summary>"Region by region"</summary>
      <Shades portrait={portrait} winter={cat.winter}/>
    </details>
  </dialog.Dialog>
}

view Picture(cat: Cat, portrait: Portrait) {
  var is_narrow = Window.matches_media(narrow)

  live tufts = looks.fur(cat.winter.coat, portrait.day())

  task follow_width {
    loop {
      await Window.wait_for(["resize"])
      @is_narrow = Window.matches_media(narrow)
    }
  }

  fn paint(canvas: HTMLCanvasElement) {
    if canvas.get_context("2d") is some(pen) { paint_print(pen, portrait, cat.winter, cat.name) }
  }

  if @is_narrow {
    <div class="picture">
      <h3>"{cat.name} · {portrait.title()}"</h3>
      <Likeness tufts={@tufts} angles={Angle.all} subject={cat.name}/>
    </div>
  } else {
    <canvas
      id="print"
      class="picture"
      width={print_width}
      height={print_height}
      role="img"
      aria-label="{cat.name} from both sides and from the front"
      on.mount={paint(element)}
    ></canvas>
  }
}

pub view Habits(portrait: Portrait, winter: Winter) {
  days = portrait.day() - portrait.since()

  <div class="habits">
    <h3>"Where she slept"</h3>
    if portrait == :arrival {
      <p class="muted">"Nowhere yet. She had only just arrived."</p>
    }
    <ul>
      for habit in portrait.habits(winter) {
        <li class="habit">
          <span>{habit.bedding.label}</span>
          <span><span class="bar" style.width="{100 * habit.naps / days}%"></span></span>
          <span class="number">{habit.naps.with_noun("day", "days")}</span>
        </li>
      }
    </ul>
  </div>
}
