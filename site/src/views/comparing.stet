// Two portraits together, and how the second differs from the first.
import icons { Icon }
import widgets/dialog
import ../dialogs
import ../game
import ../paint/looks
import ../paint/portraits { both_sides }
import ../rules/cats { Cat }
import ../rules/comparison { Shading }
import ../rules/papers { Number, title_of }
import ../rules/portrait { Portrait, Sitting, latest_by, taken_by }
import ./differences { DifferencePicture, DifferenceTable, Verdict }
import ./likeness { Likeness }
import ./portrait as portrait_view { Habits }

// The second starts as the newest other cat who has the same month, or else as another of her own.
pub fn compare(first: Sitting) {
  others = game.readable_numbers.filter(number => number != first.number)
  own = latest_of(first.number)
  second = match others.first_where(number => latest_of(number).day() >= first.portrait.day()) {
    some(number) => Sitting { ..first, number }
    none => Sitting { ..first, portrait: if own == first.portrait { :arrival } else { own } }
  }

  dialogs.open_on_top(:comparison(first, second))
}

fn latest_of(number: Number) -> Portrait {
  cat = game.cat(number) else panic("only cats who can be read are offered")
  latest_by(cat.winter.day())
}

fn show(first: Sitting, second: Sitting) { dialogs.change_to(:comparison(first, second)) }

pub view ComparisonDialog(first: Sitting, second: Sitting) {
  live first_cat = game.cat(first.number)
  live second_cat = game.cat(second.number)
  live shadings: (Shading, Shading)? = (
    Shading.of(first.portrait, (try @first_cat).winter),
    Shading.of(second.portrait, (try @second_cat).winter),
  )

  <dialog.Dialog class="comparison" aria-labelledby="comparison-title" on.close={dialogs.close()}>
    <header class="row">
      <h2 id="comparison-title">"Two portraits"</h2>
      <button class="end" on.click={show(second, first)}>
        <Icon name={icons.arrow_left_right}/>"Swap"
      </button>
      <button class="primary" on.click={dialogs.close()}>"Close"</button>
    </header>
    if @first_cat is some(one) and @second_cat is some(other) and @shadings is some((from, to)) {
      <Verdict first={from} second={to}/>
      <div class="pictures">
        <ComparedPortrait
          place="First"
          cat={one}
          portrait={first.portrait}
          on.choose={show(value, second)}
        />
        <ComparedPortrait
          place="Second"
          cat={other}
          portrait={second.portrait}
          on.choose={show(first, value)}
        />
        <section class="third" aria-labelledby="difference-title">
          <h3 id="difference-title">"Where the second differs"</h3>
          <DifferencePicture key={(first, second)} first={from} second={to}/>
        </section>
      </div>
      <DifferenceTable first={from} second={to}/>
    }
  </dialog.Dialog>
}

view ComparedPortrait(place: Str, cat: Cat, portrait: Portrait, on.choose: Sitting) {
  live number = cat.winter.papers.number
  live title = "{title_of(@number, cat.name)} · {portrait.title()}"
  live tufts = looks.fur(cat.winter.coat, portrait.day())

  // Another cat is shown in the same month, if she lived through it.
  fn choose_cat(other: Number) {
    month = latest_by(min(portrait.day(), latest_of(other).day()))
    on.choose(Sitting { number: other, portrait: month })
  }

  <section class="side" aria-label="{place} portrait">
    <div class="choices">
      <strong aria-hidden="true">{place}</strong>
      <select aria-label="{place} cat" value={@number} on.change={choose_cat(value)}>
        for other in game.readable_numbers { <option value={other}>{game.title(other)}</option> }
      </select>
      <select
        aria-label="{place} month"
        value={portrait.day()}
        on.change={on.choose(Sitting { number: @number, portrait: latest_by(value) })}
      >
        for other in taken_by(cat.winter.day()) key other.day() {
          <option value={other.day()}>{other.title()}</option>
        }
      </select>
    </div>
    <h3 class="title">{@title}</h3>
    <Likeness key={(@number, portrait)} tufts={@tufts} angles={both_sides} subject={@title}/>
    <Habits portrait={portrait} winter={cat.winter}/>
  </section>
}
