// Naming the kitten, and raising another.
import browser
import icons { Icon }
import widgets/dialog
import widgets/toasts
import ../clock
import ../dialogs { Question }
import ../family
import ../game
import ../kitten
import ../naming
import ../raising
import ../rules/cats { Refusal, longest_cat_name, most_in_family }
import ../rules/papers { Number, title_of }

pub view NameField() {
  <label class="name">
    "Her name"
    <input
      maxlength={longest_cat_name}
      autocomplete="off"
      value={naming.typed}
      on.input={naming.rename(value)}
    />
  </label>
}

fn ask() {
  clock.set_pace(:paused)
  family.read_again()
  if family.numbers.size >= most_in_family { return explain(:family_full, naming.name) }
  dialogs.open(:question(Question { cat: kitten.winter.id(), name: naming.name }))
}

fn explain(refusal: Refusal, name: Str) {
  why: Text = match refusal {
    :replaced => "Another tab has already raised another kitten, so nothing has changed."
    :family_full => "The family is full, so {name} stays. Find one of them a new home first."
    :storage_full => "This browser has no room to store {name} in the family, so she stays."
    :littermate_gone => "That cat has gone to a new home, so choose another winter."
  }

  toasts.show(why, kind: :warning, duration: 15s)
}

// The id of the button that sent a form. app.stet claims that a kitten is only raised once this has
// given "raise-her", and Escape has no SubmitEvent to ask it about.
fn button_that_sent(submission: SubmitEvent) -> Text? { submission.submitter?.id }

pub view QuestionDialog(question: Question) {
  var newcomer_name = copy naming.typed
  var littermate: Number? = none

  fn hear_answer(event: BasicEvent) {
    submission = browser.event_of(event.handle)?.as<SubmitEvent>() else return
    if button_that_sent(submission) == "raise-her" { say_yes() }
  }

  fn say_yes() {
    refusal = raising.raise_newcomer(question.cat, @newcomer_name, @littermate)
    if refusal is some(why) { explain(why, question.name) }
    if refusal != :littermate_gone { dialogs.close() }
  }

  <dialog.AlertDialog class="question" aria-labelledby="question-title" on.close={dialogs.close()}>
    <form on.submit={hear_answer(event)}>
      <h2 id="question-title">"Raise another kitten?"</h2>
      <p>
        "{title_of(question.cat.number, question.name)} will move into the family with her album, and her"
        " winter won't go on. The room stays as it is."
      </p>
      <label>
        "The newcomer's name"
        <input maxlength={longest_cat_name} autocomplete="off" value={edit @newcomer_name}/>
      </label>
      <fieldset>
        <legend>"Her weather and moods"</legend>
        <Choice chosen={edit @littermate} number={none}>"A new winter"</Choice>
        for number in game.readable_numbers {
          <Choice chosen={edit @littermate} number={number}>
            "The same winter as {game.title(number)}"
          </Choice>
        }
      </fieldset>
      <footer>
        <button type="button" on.click={dialogs.close()}>"Cancel"</button>
        <button id="raise-her" class="primary">"Raise her"</button>
      </footer>
    </form>
  </dialog.AlertDialog>
}

view Choice(edit chosen: Number?, number: Number?, children: view()) {
  <label>
    <input type="radio" name="winter" checked={@chosen == number} on.change={@chosen = number}/>
    <span>children()</span>
  </label>
}

pub view RaiseAnotherButton(is_primary: Bool = false) {
  <button class.primary={is_primary} disabled={kitten.winter.day() == 0} on.click={ask()}>
    <Icon name={icons.rotate_ccw}/>"Raise another kitten"
  </button>
}
