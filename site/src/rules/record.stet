// A winter as it's saved. It has the warmth of every hair, so a coat is never worked out again, and
// comes back the same even if the way that warmth spreads has been changed since.
import json { Json }
import ./calendar { Day, winter_days }
import ./coat { Coat, is_due }
import ./pigment { Temperature, blood_temperature }
import ./skin { patch_count }
import ./weather { Seed }
import ./winter { DiaryEntry, Winter }

// `hairs` has a list for each day, with the warmth of each hair that grew, in order of patch.
pub type Record { seed: Seed, diary: List<DiaryEntry>, hairs: List<List<Temperature>> }
  where diary.size == hairs.size <= winter_days

pub Record is Json

pub fn Record.of(winter: Winter) -> Record {
  var hairs = List.filled(winter.day(), List<Temperature>())
  for history in winter.coat.histories {
    for hair in history {
      if hair.grown_on is some(day) { hairs[day].push(hair.warmth) }
    }
  }

  Record { seed: winter.seed, diary: winter.diary, hairs }
}

// Returns none if some day has too many hairs or too few.
pub fn Record.winter(self) -> Winter? {
  var coat = Coat()
  for day, hairs in @hairs { coat.grow(try spread_out(hairs, day)) }
  Winter.resumed(@seed, coat, @diary)
}

// Gives each of a day's hairs to its patch. The warmth of the other patches is never used.
fn spread_out(hairs: [Temperature], day: Day) -> List<Temperature>? {
  var warmth = List.filled(patch_count, blood_temperature), used = 0
  for patch in 0..patch_count {
    if not is_due(patch, day) { continue }
    warmth[patch] = try hairs.get(used)
    used += 1
  }

  if used == hairs.size { warmth } else { none }
}
