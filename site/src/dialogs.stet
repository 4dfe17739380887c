// Which dialog is open. The days stand still behind any of them.
import ./rules/papers { CatId }
import ./rules/portrait { Portrait }

// Whether to move this kitten into the family, and raise another.
pub data Question { cat: CatId, name: Text }

pub type Dialog = knitting | question(Question) | portrait(Portrait)

pub var current: Dialog? = none

pub fn open(dialog: Dialog) { @current = dialog }
pub fn close() { @current = none }

// A question stays, so that a yes to it can be told why it does nothing.
pub fn close_views() {
  if @current is not some(:question(_)) { close() }
}
