// The cats who have been raised. Each is stored under her number, and is never changed.
import json { Json }
import ./calendar { Day }
import ./choice { mood_on }
import ./layout { the_same_pieces_have_one_layout }
import ./papers { CatId, Littermate, Number, Papers }
import ./record { Record }
import ./weather { weather_on }
import ./winter { Home, Winter, after_a_day, are_alike, differ_only_in_id }

pub const most_in_family = 8

// It's the fields that keep to this, so a longer name that's saved is still read.
pub const longest_cat_name = 20

// What she's called. Her name is saved just as it was typed.
pub fn cat_name_from(typed: Str) -> Text {
  if typed.is_blank() { "The kitten" } else { typed.trim() }
}

pub data Cat { name: Text, winter: Winter }

pub fn Cat.new_littermate(self, number: Number) -> Winter {
  claim result.day() == 0 and result.papers.number == number
  claim result.papers.littermate == Littermate { number: @winter.papers.number, name: @name }
  claim every day: Day {
    weather_on(result.seed, day) == weather_on(@winter.seed, day)
      and mood_on(result.seed, day) == mood_on(@winter.seed, day)
  }

  littermate = Littermate { number: @winter.papers.number, name: @name }
  Winter(@winter.seed, papers: Papers { number, littermate })
}

// Nothing but the sweater and the pieces' kinds, places and settings can set littermates apart. The
// pieces' names can't, and nor can their ids or the order that they came in. The two are alike a
// day later, and so all winter.
pub proof fn littermates_spend_a_day_alike(one: Winter, other: Winter, home: Home, hers: Home) {
  require are_alike(one, other) and home.sweater == hers.sweater
  require is_permutation(home.room.pieces.values(), hers.room.pieces.values())
  claim differ_only_in_id(one.today(home).nap, other.today(hers).nap)
  claim one.today(home).warmth == other.today(hers).warmth
  claim one.is_over() or are_alike(after_a_day(one, home), after_a_day(other, hers))

  // If the rooms differ only in their names, her bed has the same id too.
  claim if identical(home.room.pieces, hers.room.pieces) { one.today(home) == other.today(hers) }

  the_same_pieces_have_one_layout(home.room, hers.room)

  // So she has just the same things to go by.
  prove identical(one.situation(home), other.situation(hers))
}

// A cat as she's stored, with the name that she had on joining.
pub data StoredCat { name: Text, record: Record }
pub StoredCat is Json { is_saved = true }

// Why a kitten didn't join: another has taken her place, the family or the storage is full, or the
// cat whose winter the newcomer was to share has gone.
pub type Refusal = replaced | family_full | storage_full | littermate_gone

// A kitten is stored before the next takes her place, and is in the family only once that has
// happened. So wherever the move stops, she's in just one place.
pub fn family_of(stored: [Number], present: Number) -> List<Number> {
  claim every number: Number {
    result.count_of(number) == if number == present { 0 } else { stored.count_of(number) }
  }

  claim every i in 1..result.size { result[i - 1] >= result[i] }

  stored.filter(number => number != present).sorted_by(number => -number)
}

spec fn times_kept(number: Number, stored: [Number], present: Number) -> Int {
  Int(number == present) + family_of(stored, present).count_of(number)
}

// Storing her copy, or removing it again, loses and doubles nobody. Putting the newcomer in her
// place then adds the newcomer, and does nothing else.
pub proof fn a_move_loses_and_doubles_nobody(
  without_copy: List<Number>,
  with_copy: List<Number>,
  present: Number,
  newcomer: Number,
) {
  require not without_copy.has(present) and not with_copy.has(newcomer)
  require every number: Number {
    with_copy.count_of(number) == without_copy.count_of(number) + Int(number == present)
  }

  claim every number: Number {
    was = times_kept(number, without_copy, present)
    times_kept(number, with_copy, present) == was
      and times_kept(number, with_copy, newcomer) == was + Int(number == newcomer)
  }
}

pub fn why_not_join(leaving: CatId, present: CatId, stored: [Number]) -> Refusal? {
  claim (result is none) == (leaving == present and family_of(stored, present.number).size < 8)

  if leaving != present { return :replaced }
  if family_of(stored, present.number).size >= most_in_family { return :family_full }
  none
}

pub fn number_after(used: [Number]) -> Number {
  claim every number in used { number < result }
  claim result == 1 or used.has(result - 1)

  (used.max() else 0) + 1
}

// It's none if the text is damaged, or is another cat's.
pub fn read_cat(number: Number, text: Str) -> Cat? {
  claim if result is some(cat) { cat.winter.papers.number == number }

  stored = try json.try_decode<StoredCat>(text)
  if stored.record.id(number).number != number { return none }
  Cat { name: stored.name, winter: stored.record.winter(latest: number) }
}

data Named { name: Text }
Named is Json

// Her name can often be read even when her winter can't.
pub fn read_name(text: Str) -> Text? { json.try_decode<Named>(text)?.name }

pub proof fn a_stored_cat_comes_back(name: Text, winter: Winter) {
  claim read_cat(winter.papers.number, json.encode(StoredCat { name, record: Record.of(winter) }))
    == Cat { name, winter }

  record.a_winter_comes_back(winter, winter.papers.number)
}

expect family_of([2, 10, 1, 9], 10) == [9, 2, 1]
expect number_after([]) == 1
expect number_after([3, 9, 1]) == 10
