// A visit to a cat in the family: her album, and her coat as it was on her last day.
import widgets/dialog
import ./album { PapersLine, Portraits }
import ./close_up { CloseUp }
import ../dialogs
import ../family
import ../rules/calendar { date_of }
import ../rules/papers { Number }

pub view Visit(number: Number) {
  live found = family.cat(number)

  cat = @found else return

  <dialog.Dialog class="visit" aria-labelledby="visit-title" on.close={dialogs.close()}>
    <header class="row">
      <hgroup>
        <h2 id="visit-title">"{cat.name}'s first winter"</h2>
        <PapersLine papers={cat.winter.papers}/>
      </hgroup>
      <button class="primary" autofocus on.click={dialogs.close()}>"Close"</button>
    </header>
    <div class="pages">
      <Portraits winter={cat.winter}/>
      <div>
        <h3>"Her coat on {date_of(cat.winter.day())}"</h3>
        <CloseUp name={cat.name} winter={cat.winter} prefix="visit-"/>
      </div>
    </div>
  </dialog.Dialog>
}
