// One kitten's winter. The cat lover arranges the room, and each day she takes one long nap in it.
import json { Json }
import ./beds { Bed, Berth, bed_in }
import ./calendar { Day, winter_days }
import ./choice { Hollow, Nap, Situation, mood_on, naps_remembered }
import ./coat { Coat, Hair, Warmth, extends, is_due }
import ./exposure { touches }
import ./heat { skin_warmth }
import ./layout { Layout }
import ./papers { CatId, Papers }
import ./pieces { Place }
import ./piece_names { Name }
import ./room { Room }
import ./skin { Patch }
import ./sweater { Sweater }
import ./weather { Seed, Weather, weather_on }
import ./placing { is_clear_at }

// `bed_name` is what her bed was called that day, since it may be renamed or taken away later.
// `other_beds` is where the other beds of its kind stood.
pub data DiaryEntry {
  nap: Nap,
  wore_sweater: Bool,
  bed_name: Name? = none,
  other_beds: List<Place> = [],
}

pub DiaryEntry is Json

fn DiaryEntry.hollow(self) -> Hollow {
  Hollow { bedding: @nap.bed.bedding, place: @nap.bed.place, other_beds: @other_beds }
}

// They're in the layout's order, so that littermates' diaries list them alike.
fn others_like(berth: Berth, layout: Layout) -> List<Place> {
  layout.places_of(berth.bedding).filter(place => place != berth.place)
}

// Everything that the cat lover is free to change.
pub data Home { room: Room, sweater: Sweater? = none }

// What the days have left behind, which can only be added to.
pub type Winter {
  pub readonly papers: Papers,
  pub readonly seed: Seed,
  pub readonly coat: Coat,
  pub readonly diary: List<DiaryEntry>,
}
  claim @diary.size == @coat.days
  claim every method { continues(self, old self) }

// Whether it's the same kitten, with every hair and every page of the diary that she had before.
pub spec fn continues(later: Winter, earlier: Winter) -> Bool {
  later.papers == earlier.papers
    and later.seed == earlier.seed
    and extends(later.coat, earlier.coat)
    and every day, entry in earlier.diary { later.diary.get(day) == entry }
}

// How she spends a day, if the home stays as it is.
pub data Today { nap: Nap, warmth: Warmth }

pub fn Winter.new(seed: Seed, papers: Papers = Papers { number: 1 }) -> Winter {
  claim result.papers == papers and result.seed == seed and result.day() == 0

  Winter { papers, seed, coat: Coat(), diary: [] }
}

pub fn Winter.resumed(
  papers: Papers,
  seed: Seed,
  take coat: Coat,
  take diary: List<DiaryEntry>,
) -> Winter {
  require diary.size == coat.days

  Winter { papers, seed, coat, diary }
}

pub fn Winter.id(self) -> CatId { CatId { number: @papers.number, seed: @seed } }
pub fn Winter.day(self) -> Day { @coat.days }
pub fn Winter.is_over(self) -> Bool { @coat.days == winter_days }
pub fn Winter.weather(self) -> Weather { weather_on(@seed, @day()) }

pub fn Winter.situation(self, home: Home) -> Situation {
  claim identical(result.layout, Layout.of(home.room))
  claim result.recent.size == min(@day(), naps_remembered)
  claim every i, hollow in result.recent {
    hollow == @diary[@day() - result.recent.size + i].hollow()
  }

  Situation {
    layout: Layout.of(home.room),
    weather: @weather(),
    mood: mood_on(@seed, @day()),
    wool: home.sweater?.wool() else 0,
    recent: @diary[max(@diary.size - naps_remembered, 0)..].map(entry => entry.hollow()),
  }
}

pub fn Winter.today(self, home: Home) -> Today {
  spec chosen = @situation(home).choose()
  claim result.nap.plan() == chosen
  claim if result.nap.bed.piece is some(id) {
    home.room.pieces.get(id) is some(piece) and result.nap.bed == bed_in(id, piece)
  } else {
    result.nap.bed.bedding == :floor
      and is_clear_at(result.nap.bed.place, home.room.pieces.values())
  }

  claim result.warmth
    == skin_warmth(touches(chosen, Layout.of(home.room), @weather(), home.sweater))

  situation = @situation(home)
  plan = situation.choose()
  Today {
    nap: Nap { bed: plan.berth.found_in(home.room), pose: plan.pose },
    warmth: skin_warmth(touches(plan, situation.layout, @weather(), home.sweater)),
  }
}

// She takes the nap that she has chosen, and the hairs that are due grow in its warmth.
pub fn Winter.pass_day(edit self, home: Home) {
  require not @is_over()
  spec today = (old self).today(home)
  claim @diary
    == old @diary + [
      DiaryEntry {
        nap: today.nap,
        wore_sweater: home.sweater is not none,
        bed_name: if today.nap.bed.piece is some(id) { home.room.names.get(id) } else { none },
        other_beds: others_like(today.nap.bed.berth(), Layout.of(home.room)),
      },
    ]
  claim every patch: Patch {
    grown = if is_due(patch, old @coat.days) {
      [Hair { warmth: today.warmth[patch], grown_on: old @coat.days }]
    } else {
      []
    }

    @coat.histories[patch] == old @coat.histories[patch] + grown
  }

  Today { nap, warmth } = @today(home)
  @coat.grow(warmth)
  bed_name = nap.bed.name_in(home.room)
  other_beds = others_like(nap.bed.berth(), Layout.of(home.room))
  @diary.push(DiaryEntry { nap, wore_sweater: home.sweater is not none, bed_name, other_beds })
}

// Whether it's the same pose in the same kind of bed, with the same place and setting.
pub spec fn differ_only_in_id(one: Nap, other: Nap) -> Bool {
  one == Nap { ..other, bed: Bed { ..other.bed, piece: one.bed.piece } }
}

pub spec fn are_alike(one: Winter, other: Winter) -> Bool {
  one.seed == other.seed and one.coat == other.coat and every day, entry in one.diary {
    other.diary.get(day) is some(hers)
      and differ_only_in_id(entry.nap, hers.nap)
      and entry.other_beds == hers.other_beds
  }
}

pub spec fn after_a_day(winter: Winter, home: Home) -> Winter {
  require not winter.is_over()

  var later = copy winter
  later.pass_day(home)
  later
}
