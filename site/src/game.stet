// What follows from the state in other files: how the kitten spends today, and any cat by her
// number.
import ./family
import ./home
import ./kitten
import ./naming
import ./rules/cats { Cat }
import ./rules/papers { Number, title_of }

pub live today = kitten.winter.today(home.current)
pub live bed_phrase = @today.nap.bed.phrase(@today.nap.bed.name_in(home.room))

// The present kitten is first.
pub live readable_numbers = [kitten.winter.papers.number] + family.readable_numbers

// The present kitten, or one of the family who can be read.
pub fn cat(number: Number) -> Cat? {
  if number == kitten.winter.papers.number {
    Cat { name: naming.name, winter: kitten.winter }
  } else {
    family.cat(number)
  }
}

pub fn title(number: Number) -> Text {
  if number == kitten.winter.papers.number {
    title_of(number, naming.name)
  } else {
    family.title(number)
  }
}
