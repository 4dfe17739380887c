// A winter as it's saved. It has the warmth of every hair, so a coat is never worked out again, and
// comes back the same even if the way that warmth spreads has been changed since.
import json { Json }
import ./calendar { Day, winter_days }
import ./coat { Coat, Warmth, hairs_per_patch, is_due, shed_count }
import ./papers { CatId, Number, Papers }
import ./pigment { Temperature, blood_temperature }
import ./skin { Patch, patch_count }
import ./weather { Seed }
import ./winter { DiaryEntry, Winter }

// `hairs` has a list for each day, with the warmth of each hair that grew, in order of patch.
pub type Record {
  papers: Papers? = none,
  pub readonly seed: Seed,
  diary: List<DiaryEntry>,
  hairs: List<List<Temperature>>,
} where diary.size == hairs.size <= winter_days
  claim every day, hairs in @hairs { hairs.size == due_count(day) }

pub Record is Json

// The number on her papers, if she has any.
pub fn Record.number(self) -> Number? { @papers?.number }

// An earlier version of the page saves no papers, so such a kitten is the latest to have arrived.
// That's No. 1, unless a tab with that version was left open and has saved a later kitten's day.
fn Record.papers_or(self, latest: Number) -> Papers { @papers else Papers { number: latest } }

pub fn Record.id(self, latest: Number) -> CatId {
  CatId { number: @papers_or(latest).number, seed: @seed }
}

// How many of the patches below `end` grow a hair on a day.
spec fn due_below(end: Int, day: Day) -> Int {
  require 0 <= end <= patch_count
  claim 0 <= result <= end

  if end == 0 { 0 } else { due_below(end - 1, day) + Int(is_due(end - 1, day)) }
}

fn due_count(day: Day) -> Int {
  claim result == due_below(patch_count, day)

  var count = 0
  for patch in 0..patch_count {
    // The count follows the definition, a patch at a time.
    invariant count == due_below(patch, day)

    if is_due(patch, day) { count += 1 }
  }

  count
}

// Whether the list is the warmth of each hair that the patches below `end` grew on a day.
spec fn lists(hairs: [Temperature], coat: Coat, day: Day, end: Int) -> Bool {
  require 0 <= end <= patch_count and day < coat.days

  hairs.size == due_below(end, day) and every patch in 0..end {
    if is_due(patch, day) {
      hairs.get(due_below(patch, day))
        == coat.histories[patch][hairs_per_patch + shed_count(patch, day)].warmth
    }
  }
}

spec fn Record.describes(self, winter: Winter) -> Bool {
  @papers_or(winter.papers.number) == winter.papers
    and @seed == winter.seed
    and @diary == winter.diary
    and every day, hairs in @hairs { lists(hairs, winter.coat, day, patch_count) }
}

pub fn Record.of(winter: Winter) -> Record {
  claim never panics
  claim result.describes(winter) and result.papers == winter.papers

  var hairs = List.filled(winter.day(), List<Temperature>())
  for patch, history in winter.coat.histories {
    invariant every day, listed in hairs { lists(listed, winter.coat, day, patch) }

    for age, hair in history {
      invariant every day, listed in hairs {
        is_done = hairs_per_patch + shed_count(patch, day) < age
        lists(listed, winter.coat, day, if is_done { patch + 1 } else { patch })
      }

      if hair.grown_on is some(day) { hairs[day].push(hair.warmth) }
    }
  }

  Record { papers: winter.papers, seed: winter.seed, diary: winter.diary, hairs }
}

pub fn Record.is_of(self, winter: Winter) -> Bool {
  Record { ..self, papers: @papers_or(winter.papers.number) } == Record.of(winter)
}

pub fn Record.winter(self, latest: Number = 1) -> Winter {
  claim never panics
  claim @describes(result) and result.id() == @id(latest)

  var coat = Coat()
  for day, hairs in @hairs {
    invariant coat.days == day

    // A later day leaves each earlier day's hairs where they were.
    invariant every earlier in 0..day { lists(@hairs[earlier], coat, earlier, patch_count) }

    coat.grow(spread_out(hairs, day))
  }

  Winter.resumed(@papers_or(latest), @seed, coat, @diary)
}

// Takes the place of what's saved, unless that has another kitten or a day that this one lacks.
// Nor does a cat come back in place of a later kitten whose save is damaged.
pub fn Record.save_over(self, edit saved: Record?, latest: Number) -> Bool {
  claim saved == if result { some(self) } else { old saved }
  claim if old saved is some(earlier) {
    result
      == (@id(latest) == earlier.id(latest) and every day, hairs in earlier.hairs {
        @hairs.get(day) == hairs and @diary.get(day) == earlier.diary[day]
      })
  } else {
    result == (@id(latest).number >= latest)
  }

  if saved is some(earlier) and not @continues(earlier, latest) { return false }
  if saved is none and @id(latest).number < latest { return false }

  saved = self
  true
}

fn Record.continues(self, earlier: Record, latest: Number) -> Bool {
  @id(latest) == earlier.id(latest)
    and @diary.starts_with(earlier.diary)
    and @hairs.starts_with(earlier.hairs)
}

// Gives each of a day's hairs to its patch. The warmth of the other patches is never used.
fn spread_out(hairs: [Temperature], day: Day) -> Warmth {
  proved require hairs.size == due_below(patch_count, day)
  claim every patch: Patch {
    if is_due(patch, day) { hairs.get(due_below(patch, day)) == result[patch] }
  }

  var warmth = List.filled(patch_count, blood_temperature), used = 0
  for patch in 0..patch_count {
    // So a patch's hair is read from the position where `Record.of` put it.
    invariant used == due_below(patch, day)

    if not is_due(patch, day) { continue }
    warmth[patch] = hairs[used]
    used += 1
  }

  warmth
}

// Any winter at all comes back from its record with every hair and every nap.
pub proof fn a_winter_comes_back(winter: Winter, latest: Number) {
  claim Record.of(winter).winter(latest: latest) == winter

  record = Record.of(winter)
  one_winter_fits(record, winter, record.winter(latest: latest))
}

proof fn one_winter_fits(record: Record, a: Winter, b: Winter) {
  require record.describes(a) and record.describes(b) and record.papers is not none
  claim a == b

  prove every patch: Patch { a.coat.histories[patch] == b.coat.histories[patch] } by {
    prove every age, hair in a.coat.histories[patch] { b.coat.histories[patch][age] == hair } by {
      if hair.grown_on is some(day) {
        prove day < a.coat.days
          and is_due(patch, day)
          and age == hairs_per_patch + shed_count(patch, day)
      }
    }
  }
}

pub proof fn a_record_comes_back_from_its_text(record: Record?) {
  claim json.try_decode<Record?>(json.encode(record)) == some(record)
}
