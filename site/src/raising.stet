// Moving the present kitten into the family, and raising another.
import widgets/toasts
import ./family
import ./game
import ./home
import ./kitten
import ./naming
import ./rules/cats { Refusal, cat_name_from }
import ./rules/newcomer { Newcomer }
import ./rules/papers { CatId, Number }
import ./rules/record { Record }
import ./shelf

// The last one that this tab said yes to.
var own_newcomer: Newcomer? = none

// Moves the kitten into the family, or says why she stays. The room stays as it is, but the
// newcomer arrives without a sweater.
pub fn raise_newcomer(leaving: CatId, name: Str, littermate: Number?) -> Refusal? {
  // She takes along any days that couldn't be saved before, and what another tab has given her.
  if kitten.save_or_catch_up() == :storage_full { return :storage_full }
  naming.read_again()
  family.read_again()

  number = shelf.unused_number(leaving.number)
  winter = match littermate {
    some(chosen) => game.cat(chosen)?.new_littermate(number) else return :littermate_gone
    none => kitten.newborn(number)
  }

  newcomer = Newcomer { name, record: Record.of(winter) }
  if shelf.hand_over(leaving, naming.name, newcomer) is some(refusal) { return refusal }
  @own_newcomer = newcomer

  // This tab takes her up just as any other does.
  _ = kitten.switch_to_any_newcomer()
  clear_away_last_kitten()
  none
}

// The move is whole without this. It frees the storage, and shows the newcomer to earlier versions.
fn clear_away_last_kitten() {
  _ = kitten.save_or_catch_up()
  naming.save_for_earlier_versions()
  home.dress(none)
}

// If two windows say yes before either hears of the other, the later yes holds.
task warn_of_lost_yes {
  run while @own_newcomer is some(own)
    and kitten.as_she_came?.number() == own.number()
    and kitten.as_she_came != own

  lost = @own_newcomer else return
  toasts.show(
    "Another tab raised a kitten at the same moment, so {cat_name_from(lost.name)} hasn't come.",
    kind: :warning,
    duration: 0s,
  )
}
