import ./newcomer { SavedHome }
import ./pieces { Piece }
import ./piece_names { Name }
import ./room { Room }
import ./sweater { Pattern }
import ./winter { Home }
import ./samples { lived }

test "a winter comes back from its text with every hair and every nap" {
  winter = lived(each(0, 1, 23, winter_days))
  expect json.decode<Record>(json.encode(Record.of(winter))).winter() == winter
}

// A Record's saved form, with none of its rules.
data Saved { seed: Seed, diary: List<DiaryEntry>, hairs: List<List<Temperature>> }
Saved is Json

test "a record that has lost or gained a hair is refused" {
  var saved = json.decode<Saved>(json.encode(Record.of(lived(3))))
  expect json.try_decode<Record>(json.encode(saved)) is not none
  day = each(0..3)
  if each(true, false) { _ = saved.hairs[day].pop() } else { saved.hairs[day].push(300) }
  expect json.try_decode<Record>(json.encode(saved)) is none
}

// A few days in one arrangement of the room.
data Spell { pieces: List<Piece>, name: Name?, pattern: Pattern?, days: SpellLength }
type SpellLength = Int where 1 <= it <= 4
type Spells = List<Spell> where it.size <= 4

test "any kitten comes back, and goes on as she would have, whatever her room and sweater" (
  seed: Seed,
  spells: Spells,
) {
  var kept = Winter(seed), reloaded = Winter(seed)
  for spell in spells {
    var home = Home { room: Room(), sweater: spell.pattern?.sweater() }
    for piece in spell.pieces {
      if home.room.add(piece) is some(id) { home.room.rename(id, spell.name) }
    }

    saved_home = SavedHome { room: home.room, sweater: home.sweater }
    reloaded_home = json.decode<SavedHome>(json.encode(saved_home)).after(none)
    expect reloaded_home == home
    for _ in 0..spell.days {
      kept.pass_day(home)
      reloaded.pass_day(reloaded_home)
    }

    reloaded = json.decode<Record>(json.encode(Record.of(reloaded))).winter()
    expect reloaded == kept
  }
}

test "a record whose diary and hairs don't cover the same days is refused" {
  expect json.try_decode<Record>(`{"seed":1,"diary":[],"hairs":[]}`) is not none
  expect json.try_decode<Record>(`{"seed":1,"diary":[],"hairs":[[]]}`) is none
}
