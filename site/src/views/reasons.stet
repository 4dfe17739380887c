// Where she's sleeping today, and what she thought of each bed.
import ../game
import ../home
import ../kitten
import ../naming
import ../rules/beds { Bed, beds_in }
import ../rules/choice { Mood, Situation }
import ../rules/pigment { degrees }

// The most that comfort and company can add up to.
const full_bar = 160

fn wishes(mood: Mood) -> Text {
  company = match mood.loneliness {
    0..=19 => "is happy alone"
    20..=39 => "wouldn't mind company"
    else => "longs for company"
  }

  "Today she'd like to feel {degrees(mood.wanted)}, and {company}."
}

pub view Reasons() {
  live situation = kitten.winter.situation(home.current)
  live beds = beds_in(home.room)
  live nap = game.today.nap

  <section class="panel reasons" aria-label="Her choice">
    <header>
      <hgroup>
        <h2 id="nap">"{naming.name} is {@nap.pose.label} {game.bed_phrase}"</h2>
        <p id="wishes">{wishes(@situation.mood)}</p>
      </hgroup>
      <p class="key">
        <span class="comfort">"Comfort"</span><span class="company">"Company"</span>
      </p>
    </header>
    <ul>
      for bed in @beds key bed.piece {
        <Rating situation={@situation} bed={bed} is_chosen={bed == @nap.bed}/>
      }
    </ul>
  </section>
}

view Rating(situation: Situation, bed: Bed, is_chosen: Bool) {
  appeal = situation.appeal(situation.settle_in(bed.berth()))

  <li class="rating" class.chosen={is_chosen} aria-current={is_chosen}>
    <span class="bed">{bed.label_in(home.room)}</span>
    <span class="bar">
      <span class="comfort" style.width="{100 * appeal.comfort / full_bar}%"></span>
      <span class="company" style.width="{100 * appeal.company / full_bar}%"></span>
    </span>
    <small class="score">"{appeal.comfort} + {appeal.company} = {appeal.total()}"</small>
  </li>
}
