// The row of cats who have been raised.
import ./album { Thumbnail }
import ../family
import ../rules/cats { Cat, most_in_family }
import ../rules/portrait { latest_by }

pub view Family() {
  <section class="family" aria-labelledby="family-title">
    <hgroup>
      <h2 id="family-title">"The family"</h2>
      <p class="places">
        if family.numbers.is_empty() {
          "When you raise another kitten, this one will come to live here."
        } else {
          "{family.numbers.size} of its {most_in_family} places are taken."
        }
      </p>
    </hgroup>
    <ul>
      for number in family.numbers {
        <li>if family.cat(number) is some(cat) { <Member cat={cat}/> }</li>
      }
    </ul>
  </section>
}

view Member(cat: Cat) {
  <div class="member">
    <Thumbnail portrait={latest_by(cat.winter.day())} winter={cat.winter}/>
    <strong>"No. {cat.winter.papers.number} {cat.name}"</strong>
    <small>{cat.winter.day().with_noun("day", "days")}</small>
  </div>
}
