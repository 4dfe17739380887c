import page { StorageArea }
import ./rules/cats { family_of, read_cat }
import ./rules/winter { Winter }
import ./rules/samples { lived }

// Refuses every write after the next `writes_left`, even a removal unless `allows_removal`.
type FakeStorage {
  texts: Map<Text, Text> = Map(),
  writes_left: Int = 1000,
  allows_removal: Bool = true,
}

FakeStorage is Storage {
  fn get(self, _area: StorageArea, key: Str) -> Text? { @texts.get(key) }
  fn keys(self, _area: StorageArea) -> List<Text> { @texts.keys().sorted() }

  fn set(edit self, _area: StorageArea, key: Str, value: Str?) -> Bool {
    if @writes_left <= 0 and not (value is none and @allows_removal) { return false }
    @writes_left -= 1
    if value is some(text) { @texts[key] = text } else { _ = @texts.swap_remove(key) }
    true
  }

  fn set_if_unchanged(edit self, area: StorageArea, key: Str, was: Str?, value: Str) -> Bool {
    @texts.get(key) == was and @set(area, key, value)
  }

  forward get_file, set_file, files
}

fn holding(present: Winter) -> FakeStorage {
  FakeStorage { texts: Map.of([present], it => (Text(kitten_key), json.encode(Record.of(it)))) }
}

fn as_newcomer(winter: Winter) -> Newcomer { Newcomer { name: "Tofu", record: Record.of(winter) } }

// What a reload would find: the present kitten, and then the family.
fn every_cat() -> List<Winter> {
  saved = json.decode<Record>(Storage.get(:local, kitten_key) else "")
  register = Register { newcomer: newcomer_in(Storage.get(:local, newcomer_key)), latest: 1 }
  present = register.present(saved)?.winter() else panic("she's saved")
  [present] + family_of(stored_numbers(), present.papers.number).map(
    number => read_cat(number, text_of(number) else "")?.winter else panic("she can't be read")
  )
}

test "wherever the storage refuses, she's there exactly once, with every hair" {
  (first, second) = (lived(3), lived(0, number: 2))
  writes_left = each(0..=2)
  with Storage = FakeStorage { ..holding(first), writes_left, allows_removal: each(true, false) } {
    refusal = hand_over(first.id(), "Mochi", as_newcomer(second))
    if writes_left == 2 {
      expect refusal is none and every_cat() == [second, first]
    } else {
      expect refusal == :storage_full and every_cat() == [first]
    }
  }
}

test "a copy that was left by a move that stopped gives way to her later days" {
  (first, second) = (lived(3), lived(0, number: 2))
  with Storage = holding(first) {
    expect store(1, StoredCat { name: "Mochi", record: Record.of(lived(1)) })
    expect hand_over(first.id(), "Mochi", as_newcomer(second)) is none
    expect every_cat() == [second, first]
  }
}

test "if another tab moves her between the two writes, her copy stays" {
  (first, second) = (lived(1), lived(0, number: 2))
  with Storage = holding(first) {
    expect replace_kitten(none, as_newcomer(second))
    Storage.get.answer_next(none)
    expect hand_over(first.id(), "Mochi", as_newcomer(second)) == :replaced
    expect every_cat() == [second, first]
  }
}

test "a key that only looks like a cat's isn't one" with Storage = FakeStorage {} {
  for key in ["family/2", "family/02", "family/0", "family/2.unread", "family/10", "name"] {
    _ = Storage.set(:local, key, "")
  }

  expect stored_numbers().sorted() == [2, 10]
}

// A stale yes is one about the kitten before the present one.
type Step = raise | stale_yes | new_home(u8)
type Steps = List<Step> where it.size <= 30

test "any run of raising and rehoming matches a plain list" (steps: Steps) {
  set_time_limit(120s)
  with Storage = holding(lived(0)) {
    var present: Number = 1, family = List<Number>()
    for step in List.filled(6, Step.raise) + steps {
      match step {
        :raise | :stale_yes => {
          asked_about = if step == :raise { present } else { max(present - 1, 1) }
          newcomer = as_newcomer(lived(0, number: unused_number(present)))
          refusal = hand_over(CatId { number: asked_about, seed: 3 }, "Mochi", newcomer)
          if asked_about != present {
            expect refusal == :replaced
          } else if family.size == 8 {
            expect refusal == :family_full
          } else {
            expect refusal is none
            family.insert(0, present)
            present += 1
          }
        }
        :new_home(choice) => if not family.is_empty() {
          expect remove(family.remove(Int(choice) % family.size))
        }
      }
    }

    expect every_cat().map(cat => cat.papers.number) == [present] + family
  }
}
