// The coat, with every hair that has ever grown in it. Each patch wears four hairs. Every tenth day
// it sheds the oldest and grows a new one, and the patches take turns, so the coat changes slowly.
import ./calendar { Day, winter_days }
import ./pigment { Shade, Temperature, blood_temperature, pigment }
import ./scatter { scatter }
import ./skin { Patch, Region, patch_count }

pub const hairs_per_patch = 4
pub const days_between_hairs = 10

// A hair records the warmth of the skin that grew it. Those that she arrived with have no day.
pub data Hair { warmth: Temperature, grown_on: Day? }

pub fn Hair.shade(self) -> Shade { pigment(@warmth) }

// The temperature of each patch of skin.
pub type Warmth = List<Temperature> where it.size == patch_count

pub type Coat { pub readonly days: Day, pub readonly histories: List<List<Hair>> }
  claim @histories.size == patch_count
  claim every patch: Patch {
    @histories[patch].size == hairs_per_patch + shed_count(patch, @days)
  }
  claim every patch: Patch {
    every age, hair in @histories[patch] { is_dated(hair, patch, age) }
  }
  // A history only ever gets longer. No hair in it is changed, moved or lost.
  claim every method { extends(self, old self) }

// A history starts with the hairs that she arrived with, and then has one for every tenth day.
spec fn is_dated(hair: Hair, patch: Patch, age: Int) -> Bool {
  if age < hairs_per_patch {
    return hair == Hair { warmth: blood_temperature, grown_on: none }
  }

  hair.grown_on is some(day)
    and day + 1 + head_start(patch) == (age + 1 - hairs_per_patch) * days_between_hairs
}

pub spec fn extends(later: Coat, earlier: Coat) -> Bool {
  later.days >= earlier.days and every patch: Patch {
    every age, hair in earlier.histories[patch] { later.histories[patch].get(age) == hair }
  }
}

// She grew her first coat in the warmth of her mother, so it's pale all over.
pub fn Coat.new() -> Coat {
  claim result.days == 0
  claim every history in result.histories {
    every hair in history { hair.shade() == 0 }
  }

  first_hairs = List.filled(hairs_per_patch, Hair { warmth: blood_temperature, grown_on: none })
  Coat { days: 0, histories: List.filled(patch_count, first_hairs) }
}

// Each row of ten patches has one for each day, so no area is ever replaced all at once.
fn head_start(patch: Patch) -> Int {
  claim 0 <= result < days_between_hairs

  (patch + scatter(patch / days_between_hairs, 1, days_between_hairs)) % days_between_hairs
}

// How many hairs a patch has shed once this many days have passed.
pub fn shed_count(patch: Patch, days: Day) -> Int {
  (days + head_start(patch)) / days_between_hairs
}

pub fn is_due(patch: Patch, day: Day) -> Bool {
  (day + 1 + head_start(patch)) % days_between_hairs == 0
}

// A day passes. Each patch whose turn it is grows one hair, which records that patch's warmth.
pub fn Coat.grow(edit self, warmth: Warmth) {
  require @days < winter_days
  claim @days == old @days + 1
  claim every patch: Patch {
    if is_due(patch, old @days) {
      @histories[patch]
        == old @histories[patch] + [Hair { warmth: warmth[patch], grown_on: old @days }]
    } else {
      @histories[patch] == old @histories[patch]
    }
  }

  for patch in 0..patch_count {
    if is_due(patch, @days) {
      @histories[patch].push(Hair { warmth: warmth[patch], grown_on: @days })
    }
  }

  @days += 1
}

spec fn had_grown(hair: Hair, days: Day) -> Bool {
  if hair.grown_on is some(day) { day < days } else { true }
}

// The hairs that a patch wore once this many days had passed, with the oldest first.
pub fn Coat.worn(self, patch: Patch, days: Day) -> [Hair] {
  require days <= @days
  claim result.size == hairs_per_patch
  claim if days == @days {
    result == @histories[patch][@histories[patch].size - hairs_per_patch..]
  }

  // They're the newest of those that had grown by then.
  spec grown = @histories[patch].filter(hair => had_grown(hair, days))
  claim result == grown[grown.size - hairs_per_patch..]

  shed = shed_count(patch, days)

  // A history is in order of date, so those that had grown are the start of it.
  spec (then, since) =
    (@histories[patch][..shed + hairs_per_patch], @histories[patch][shed + hairs_per_patch..])
  proof filter_all(then, hair => had_grown(hair, days))
  proof filter_none(since, hair => had_grown(hair, days))
  @histories[patch][shed..shed + hairs_per_patch]
}

// Nothing that happens later changes the coat of an earlier day, so a portrait stays as it was.
pub proof fn the_past_is_fixed(earlier: Coat, later: Coat, patch: Patch, days: Day) {
  require extends(later, earlier) and days <= earlier.days
  claim later.worn(patch, days) == earlier.worn(patch, days)
}

// From one day to the next a patch either keeps all of its hairs, or sheds only the oldest.
pub proof fn a_hair_stays_until_it_is_shed(coat: Coat, patch: Patch, day: Day) {
  require day < coat.days

  spec (before, after) = (coat.worn(patch, day), coat.worn(patch, day + 1))
  claim if is_due(patch, day) {
    after[..hairs_per_patch - 1] == before[1..]
  } else {
    after == before
  }
}

// No patch is left out of the molt, and none is replaced faster than the others.
pub proof fn every_patch_takes_its_turn(patch: Patch, day: Day, later: Day) {
  claim if later == day + days_between_hairs {
    shed_count(patch, later) == shed_count(patch, day) + 1
  }
}

// The shade that a patch looks, which is the average of its hairs.
pub fn Coat.shade(self, patch: Patch, days: Day) -> Shade {
  require days <= @days
  spec hairs = @worn(patch, days)
  claim result
    == (
      pigment(hairs[0].warmth) + pigment(hairs[1].warmth) + pigment(hairs[2].warmth)
        + pigment(hairs[3].warmth)
    ) / 4

  // It never looks darker than its darkest hair, or paler than its palest.
  claim any hair in hairs { result <= hair.shade() }
  claim any hair in hairs { result >= hair.shade() }

  @worn(patch, days).sum(hair => hair.shade()) / hairs_per_patch
}

// The average shade of a region's patches, to the nearest whole number.
pub fn Coat.region_shade(self, region: Region, days: Day) -> Shade {
  require days <= @days
  spec shades = region.patches().map(patch => @shade(patch, days))
  claim 2 * (result * shades.size - shades.sum()).abs() <= shades.size

  patches = region.patches()
  (patches.sum(patch => @shade(patch, days)) + patches.size / 2) / patches.size
}

// So the pictures and the numbers of an earlier day stay as they were too.
pub proof fn past_shades_are_fixed(earlier: Coat, later: Coat, region: Region, days: Day) {
  require extends(later, earlier) and days <= earlier.days
  claim every patch: Patch { later.shade(patch, days) == earlier.shade(patch, days) }
  claim later.region_shade(region, days) == earlier.region_shade(region, days)
}

// A hair is worn from the day after it grows, for forty days, and never again.
pub proof fn a_hair_is_worn_for_forty_days(coat: Coat, patch: Patch, days: Day) {
  require days <= coat.days
  claim every hair in coat.histories[patch] {
    if hair.grown_on is some(day) { coat.worn(patch, days).has(hair) == (day < days <= day + 40) }
  }
}
