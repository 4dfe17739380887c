// The cats who were raised before the present kitten. They're the same in every tab.
import storage
import widgets/toasts
import ./dialogs
import ./kitten
import ./rules/cats { Cat, family_of, read_cat, read_name }
import ./rules/papers { Number, title_of }
import ./shelf

// `cat` is none if the text can't be read.
data Loaded { text: Text, cat: Cat? }

var loaded = load(Map())

live other_tabs = storage.watch(shelf.family_prefix, on.outside_change: read_again())

// The newest is first.
pub live numbers = family_of(@loaded.keys(), kitten.winter.papers.number)

pub live readable_numbers = @numbers.filter(number => @loaded[number].cat is not none)

pub fn cat(number: Number) -> Cat? { try (try @loaded.get(number)).cat }

pub fn title(number: Number) -> Text {
  found = @loaded.get(number) else return "No. {number}"
  title_of(number, found.cat?.name else read_name(found.text) else return "No. {number}")
}

// A number is never used again, so this can't remove any other cat, whatever the tab has missed.
pub fn find_new_home(number: Number) {
  if not shelf.remove(number) {
    toasts.show("This browser wouldn't let her go, so she stays.", kind: :error)
  }

  read_again()
}

pub fn read_again() {
  texts = @loaded.map((number, known) => (number, known.text))
  @loaded = load(replace(edit @loaded, Map()))
  for (number, text) in texts {
    if @loaded.get(number)?.text != text { dialogs.close_views_of(number) }
  }
}

// A whole winter is slow to read, so that's only done for a text that's new.
fn load(take earlier: Map<Number, Loaded>) -> Map<Number, Loaded> {
  var found = Map<Number, Loaded>()
  for number in shelf.stored_numbers() {
    text = shelf.text_of(number) else continue
    found[number] = match take earlier.swap_remove(number) {
      some(known) if known.text == text => known
      else => Loaded { cat: read_cat(number, text), text }
    }
  }

  found
}
