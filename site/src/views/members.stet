// The row of cats who have been raised.
import widgets/dialog
import ./album { Thumbnail }
import ../clock
import ../dialogs
import ../family
import ../rules/cats { Cat, most_in_family }
import ../rules/papers { Number, title_of }
import ../rules/portrait { latest_by }

pub view Family() {
  <section class="family" aria-labelledby="family-title">
    <hgroup>
      <h2 id="family-title">"The family"</h2>
      <p class="places">
        if family.numbers.is_empty() {
          "When you raise another kitten, this one will come to live here."
        } else {
          "{family.numbers.size} of its {most_in_family} places are taken."
        }
      </p>
    </hgroup>
    <ul tabindex="-1">
      for number in family.numbers {
        <FamilyCard number={number}/>
      }
    </ul>
  </section>
}

view FamilyCard(number: Number) {
  live cat = family.cat(number)
  live title = family.title(number)

  var is_asking = false

  // As a task, this takes its question away if she leaves in another tab.
  task ask_about_new_home {
    run while @is_asking

    clock.set_pace(:paused)
    is_sure = await dialog.confirm(
      "Find {@title} a new home?",
      detail: "Her coat and album will be gone for good, so save any portraits that you want first.",
      accept: "Yes, she can go",
      is_destructive: true,
    )
    if is_sure { family.find_new_home(number) }
    @is_asking = false
  }

  <li>
    if @cat is some(cat) {
      <Member cat={cat}/>
    } else {
      <div class="member damaged" role="alert">
        <strong>{@title}</strong>
        <small>"Her save couldn't be read. Its text is kept."</small>
      </div>
    }
    <button class="small" aria-label="Find her a new home: {@title}" on.click={@is_asking = true}>
      "Find her a new home"
    </button>
  </li>
}

view Member(cat: Cat) {
  number = cat.winter.papers.number

  <button class="plain member" on.click={dialogs.open(:visit(number))}>
    <Thumbnail portrait={latest_by(cat.winter.day())} winter={cat.winter}/>
    <strong>{title_of(number, cat.name)}</strong>
    <small>{cat.winter.day().with_noun("day", "days")}</small>
  </button>
}
