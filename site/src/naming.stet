// The present kitten's name. It's kept in the browser, and is the same in every tab.
import storage
import ./kitten
import ./rules/cats { cat_name_from }
import ./rules/newcomer { SavedName }

live saved = storage.slot(
  "name",
  SavedName { name: "Mochi" },
  from_text: SavedName.read,
  to_text: SavedName.text,
)

pub live typed = @saved.value.after(kitten.as_she_came)
pub live name = cat_name_from(@typed)

pub fn read_again() { @saved.read_again() }

pub fn rename(text: Str) {
  // What was meant for one kitten isn't given to another who has come unheard.
  if kitten.switch_to_any_newcomer() { return }

  @saved.set(SavedName { name: text, since: kitten.as_she_came?.number() })
}

// Saves a newcomer's name with no `since`, which makes it the plain string that earlier versions
// can read. This version then goes by the name that she came with, which is the same.
pub fn save_for_earlier_versions() { @saved.set(SavedName { name: @typed }) }
