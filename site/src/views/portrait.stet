// One portrait at full size, with the habits that made it.
import browser
import icons { Icon }
import widgets/dialog
import widgets/toasts
import ../dialogs
import ../game
import ../paint/portraits { paint_print, print_height, print_width }
import ../rules/cats { Cat }
import ../rules/portrait { Portrait, Sitting, taken_by }
import ../rules/winter { Winter }
import ./shades { Shades }

fn download(portrait: Portrait, name: Text) {
  picture = await document.element("canvas#print").blob("image/png")
    else return toasts.show("This browser couldn't save the picture.", kind: :error)
  Files.download(File([picture], "{name} - {portrait.title()}.png", type: "image/png"))
}

pub view PortraitDialog(sitting: Sitting) {
  live cat = game.cat(sitting.number)

  if @cat is some(cat) { <Print key={sitting.number} cat={cat} portrait={sitting.portrait}/> }
}

view Print(cat: Cat, portrait: Portrait) {
  live taken = taken_by(cat.winter.day())
  live earlier = @taken.last_where(other => other.day() < portrait.day())
  live later = @taken.first_where(other => other.day() > portrait.day())

  task paint {
    restart on portrait

    await next_draw()
    pen = document.element("canvas#print").get_context("2d") else return
    paint_print(pen, portrait, cat.winter, cat.name)
  }

  fn show(other: Portrait?) {
    if other is some(shown) { dialogs.change_to(:portrait(Sitting { number: cat.winter.papers.number, portrait: shown })) }
  }

  <dialog.Dialog class="portrait" aria-labelledby="portrait-title" on.close={dialogs.close()}>
    <header class="row">
      <h2 id="portrait-title">"The {portrait.title()} portrait"</h2>
      <button
        class="icon end"
        aria-label="Earlier portrait"
        disabled={@earlier is none}
        on.click={show(@earlier)}
      >
        <Icon name={icons.chevron_left}/>
      </button>
      <button
        class="icon"
        aria-label="Later portrait"
        disabled={@later is none}
        on.click={show(@later)}
      >
        <Icon name={icons.chevron_right}/>
      </button>
      <button on.click={await download(portrait, cat.name)}><Icon name={icons.download}/>"Save"</button>
      <button class="primary" autofocus on.click={dialogs.close()}>"Close"</button>
    </header>
    <canvas
      id="print"
      width={print_width}
      height={print_height}
      role="img"
      aria-label="{cat.name} from both sides and from the front"
    ></canvas>
    <div class="notes">
      <div>
        <h3>"What her coat says"</h3>
        for remark in portrait.remarks(cat.winter) { <p class="remark">{remark}</p> }
      </div>
      if portrait != :arrival { <Habits portrait={portrait} winter={cat.winter}/> }
    </div>
    <details>
      <summary>"Region by region"</summary>
      <Shades portrait={portrait} winter={cat.winter}/>
    </details>
  </dialog.Dialog>
}

view Habits(portrait: Portrait, winter: Winter) {
  days = portrait.day() - portrait.since()

  <div>
    <h3>"Where she slept"</h3>
    <ul>
      for habit in portrait.habits(winter) {
        <li class="habit">
          <span>{habit.bedding.label}</span>
          <span><span class="bar" style.width="{100 * habit.naps / days}%"></span></span>
          <span class="number">{habit.naps.with_noun("day", "days")}</span>
        </li>
      }
    </ul>
  </div>
}
