// Her monthly portraits, and what they tell of her habits. A portrait stores nothing. It's read
// from the coat's history and the diary, which never change.
import ./beds { Bedding, Side }
import ./calendar { Day, Month, winter_days }
import ./coat { past_shades_are_fixed }
import ./papers { Number }
import ./pigment { Shade }
import ./piece_names { Name }
import ./skin { Region }
import ./winter { DiaryEntry, Winter, continues }

// Flanks that differ by less than this look alike.
const noticeable = 4

pub type Portrait = arrival | end_of(Month)

// One cat's portrait.
pub data Sitting { number: Number, portrait: Portrait }

pub fn Portrait.all() -> List<Portrait> {
  [Portrait.arrival] + Month.all.map(month => Portrait.end_of(month))
}

pub fn Portrait.title(self) -> Str {
  if self is :end_of(month) { month.label } else { "Arrival" }
}

// It's taken once this many days have passed, and covers those since `since`.
pub fn Portrait.day(self) -> Day {
  if self is :end_of(month) { month.end } else { 0 }
}

pub fn Portrait.since(self) -> Day {
  if self is :end_of(month) { month.start } else { 0 }
}

// No day is left out of the album, or counted in two portraits.
pub proof fn each_day_is_in_one_portrait(day: Day) {
  require day < winter_days
  claim Portrait.all().count(portrait => portrait.since() <= day < portrait.day()) == 1
}

pub fn taken_by(day: Day) -> List<Portrait> {
  claim every portrait: Portrait { result.has(portrait) == (portrait.day() <= day) }

  Portrait.all().filter(portrait => portrait.day() <= day)
}

pub fn latest_by(day: Day) -> Portrait {
  claim result.day() <= day
  claim every portrait: Portrait {
    if portrait.day() <= day { portrait.day() <= result.day() }
  }

  taken_by(day).last() else panic("the first is taken as she arrives")
}

fn Portrait.entries(self, winter: Winter) -> [DiaryEntry] { winter.diary[@since()..@day()] }

pub data Habit { key bedding: Bedding, naps: Int }

// The kinds of bed that she used in the month, with her favorite first.
pub fn Portrait.habits(self, winter: Winter) -> List<Habit> {
  require @day() <= winter.day()
  claim every habit in result {
    habit.naps
      == winter.diary[@since()..@day()].count(entry => entry.nap.bed.bedding == habit.bedding)
  }

  claim every i in 1..result.size { result[i - 1].naps >= result[i].naps }

  // No bed that she used is left out or listed twice, and every day of the month is accounted for.
  claim every entry in winter.diary[@since()..@day()] {
    result.count(habit => habit.bedding == entry.nap.bed.bedding) == 1
  }

  claim every habit in result { habit.naps > 0 }
  claim result.sum(habit => habit.naps) == @day() - @since()

  entries = @entries(winter)
  habits = Bedding.all.map(bedding => Habit {
    bedding,
    naps: entries.count(entry => entry.nap.bed.bedding == bedding),
  })

  proof each_nap_has_one_bedding(entries)
  prove habits.sum(habit => habit.naps) == entries.size
  prove every bedding: Bedding { habits.count(habit => habit.bedding == bedding) == 1 }
  spec used = habits.filter(habit => habit.naps > 0)
  ranked = habits.filter(habit => habit.naps > 0).sorted_by(habit => -habit.naps)
  prove every bedding: Bedding {
    ranked.count(habit => habit.bedding == bedding)
      == Int(entries.count(entry => entry.nap.bed.bedding == bedding) > 0)
  } by {
    prove ranked.count(habit => habit.bedding == bedding)
      == used.count(habit => habit.bedding == bedding)
  }

  prove every entry in entries {
    entries.count(other => other.nap.bed.bedding == entry.nap.bed.bedding) > 0
  }

  ranked
}

proof fn each_nap_has_one_bedding(entries: [DiaryEntry]) {
  claim Bedding.all.sum(bedding => entries.count(entry => entry.nap.bed.bedding == bedding))
    == entries.size

  if entries.size > 0 { each_nap_has_one_bedding(entries[1..]) }
}

pub fn Portrait.caption(self, winter: Winter) -> Text {
  require @day() <= winter.day()
  spec entries = winter.diary[@since()..@day()]
  claim if self == :arrival {
    result == "Pale all over"
  } else {
    any favorite: Bedding {
      result == "Most often {favorite.phrase}" and every other: Bedding {
        entries.count(entry => entry.nap.bed.bedding == other)
          <= entries.count(entry => entry.nap.bed.bedding == favorite)
      }
    }
  }

  favorite = @habits(winter).first() else return "Pale all over"
  "Most often {favorite.bedding.phrase}"
}

pub fn Portrait.shade(self, winter: Winter, region: Region) -> Shade {
  winter.coat.region_shade(region, @day())
}

// How much darker a region has grown since the portrait before.
pub fn Portrait.change(self, winter: Winter, region: Region) -> Int {
  @shade(winter, region) - winter.coat.region_shade(region, @since())
}

pub fn Portrait.remarks(self, winter: Winter) -> List<Text> {
  if self == :arrival {
    return [
      "All of her first coat grew in the warmth of her mother, so none of it has any pigment.",
    ]
  }

  entries = @entries(winter)
  var remarks: List<Text> = [
    compare_flanks(@shade(winter, :left_flank), @shade(winter, :right_flank)),
  ]
  for side in Side.all {
    days = entries.count(entry => entry.nap.pose == :snuggle and entry.nap.bed.wall_flank() == side)
    if days > 0 {
      remarks.push("Marmalade kept her {side.name} side warm on {days.with_noun("day", "days")}.")
    }
  }

  dressed = entries.count(entry => entry.wore_sweater)
  if dressed > 0 {
    remarks.push("She wore her sweater on {dressed.with_noun("day", "days")}.")
  }

  remarks + named_beds(entries)
    .map(bed => "{bed.name} was her bed on {bed.naps.with_noun("day", "days")}.")
}

// All the pieces of one name. `first` is the position of her first nap in any of them.
data NamedBed { name: Name, naps: Int, first: Int }

fn named_beds(entries: [DiaryEntry]) -> List<NamedBed> {
  claim every bed in result {
    bed.naps == entries.count(entry => entry.bed_name == bed.name)
      and bed.naps > 0
      and entries.find_where(entry => entry.bed_name == bed.name) == bed.first
  }

  // No name is left out or listed twice.
  claim every entry in entries {
    if entry.bed_name is some(name) { result.count(bed => bed.name == name) == 1 }
  }

  // The most used comes first, and of a tie, the one that she used first.
  claim every i in 1..result.size {
    (a, b) = (result[i - 1], result[i])
    a.naps > b.naps or (a.naps == b.naps and a.first <= b.first)
  }

  var beds = List<NamedBed>()
  for first, entry in entries {
    name = entry.bed_name else continue
    if beds.any(bed => bed.name == name) { continue }
    beds.push(NamedBed { name, naps: entries.count(other => other.bed_name == name), first })
  }

  beds.sorted_by(bed => (-bed.naps, bed.first))
}

fn compare_flanks(left: Shade, right: Shade) -> Text {
  if (left - right).abs() < noticeable {
    return "Her flanks are much alike, at {left}% dark on the left and {right}% on the right."
  }

  paler: Side = if left < right { :left } else { :right }
  "Her {paler.name} flank is the paler, at {min(left, right)}% dark against {max(left, right)}% on her {paler.other().name}."
}

// No later day changes a number or a word in a portrait that has been taken.
pub proof fn a_portrait_stays_as_it_was(portrait: Portrait, earlier: Winter, later: Winter) {
  require continues(later, earlier) and portrait.day() <= earlier.day()
  claim every region: Region {
    portrait.shade(later, region) == portrait.shade(earlier, region)
      and portrait.change(later, region) == portrait.change(earlier, region)
  }

  claim portrait.habits(later) == portrait.habits(earlier)
  claim portrait.caption(later) == portrait.caption(earlier)
  claim portrait.remarks(later) == portrait.remarks(earlier)

  prove portrait.entries(later) == portrait.entries(earlier)
  prove every region: Region {
    portrait.shade(later, region) == portrait.shade(earlier, region)
      and portrait.change(later, region) == portrait.change(earlier, region)
  } by {
    past_shades_are_fixed(earlier.coat, later.coat, region, portrait.day())
    past_shades_are_fixed(earlier.coat, later.coat, region, portrait.since())
  }
}
