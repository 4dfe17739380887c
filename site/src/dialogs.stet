// Which dialogs are open. The days stand still behind any of them.
import ./rules/papers { CatId, Number }
import ./rules/portrait { Sitting }

// Whether to move this kitten into the family, and raise another.
pub data Question { cat: CatId, name: Text }

pub type Dialog =
  | knitting(Number)
  | question(Question)
  | visit(Number)
  | portrait(Sitting)
  | comparison(first: Sitting, second: Sitting)

// Each is on top of those before it.
pub var shown: List<Dialog> = []

pub fn open(dialog: Dialog) { @shown = [dialog] }
pub fn open_on_top(dialog: Dialog) { @shown.push(dialog) }
pub fn close() { _ = @shown.pop() }

pub fn change_to(dialog: Dialog) {
  close()
  open_on_top(dialog)
}

pub fn close_views_of(number: Number) { @shown.retain(dialog => not dialog.shows(number)) }

fn Dialog.shows(self, number: Number) -> Bool {
  match self {
    :knitting(cat) | :visit(cat) => cat == number
    :portrait(sitting) => sitting.number == number
    :comparison(first, second) => first.number == number or second.number == number

    // It stays, so that a yes to it can be told why it does nothing.
    :question(_) => false
  }
}
