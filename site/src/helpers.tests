import json
import test_tabs { BrowserTab, css, open_blank_tab, role, wait }
import ./rules/papers { Number }
import ./rules/record { Record }
import ./rules/winter { Winter }
import ./rules/samples { lived }
import ./rules/cats { Cat, StoredCat, read_cat }
import ./rules/newcomer { SavedHome }
import ./rules/room { Room }

// Opens the page with few frames a second, so that days pass quickly in a test.
pub fn open_page(frame_rate: Int = 4) -> BrowserTab {
  tab = open_blank_tab()
  tab.set_frame_rate(frame_rate)
  tab.visit("/")
  tab
}

pub fn text_of(tab: BrowserTab, selector: Str) -> Text { tab.texts(css(selector)).join(" | ") }

// How far across the room the middle of a piece is.
pub fn x_of(tab: BrowserTab, piece: Str) -> Int {
  (room, box) = (tab.bounding_box(css("#room")), tab.bounding_box(role(:button, piece)))
  ((box.x + box.width / 2.0 - room.x) * 960.0 / room.width).round().to_int_clamped()
}

pub fn take_away(tab: BrowserTab, pieces: [Str]) {
  for piece in pieces {
    tab.click(role(:button, piece))
    tab.click("Take away")
  }
}

pub fn name_piece(tab: BrowserTab, piece: Str, name: Str) {
  tab.click(role(:button, piece))
  tab.type("Its name", name)
}

// Hurries to the end of the month, where its portrait opens.
pub fn hurry_to_portrait(tab: BrowserTab) {
  tab.click("Hurry this month")
  wait(6500ms)
}

pub fn hurry(tab: BrowserTab) {
  hurry_to_portrait(tab)
  tab.click("Close")
}

pub fn saved_after(days: Int, seed: u16 = 3, number: Number = 1) -> Text {
  json.encode(Record.of(lived(days, seed: seed, number: number)))
}

pub fn open_after(days: Int, frame_rate: Int = 4) -> BrowserTab {
  tab = open_page(frame_rate: frame_rate)
  tab.store(:local, "winter", saved_after(days))
  tab.reload()
  tab
}

pub fn saved_in(tab: BrowserTab) -> Winter {
  text = tab.stored(:local, "winter") else panic("nothing is saved")
  json.decode<Record>(text).winter()
}

pub fn raise_another(tab: BrowserTab, name: Str, littermate: Str? = none) {
  tab.click("Raise another kitten")
  if littermate is some(title) { tab.click("The same winter as {title}") }
  tab.type("The newcomer's name", name)
  tab.click("Raise her")
}

pub fn live_days(tab: BrowserTab, days: Int) {
  tab.click(css(".play"))
  wait(3s * days + 500ms)
  tab.click("Pause")
}

pub fn store_cat(tab: BrowserTab, name: Str, winter: Winter) {
  text = json.encode(StoredCat { name, record: Record.of(winter) })
  tab.store(:local, "family/{winter.papers.number}", text)
}

// No. 1 is Mochi, No. 2 is Tofu and No. 3 is Bean. The last of them is the present kitten.
pub fn open_with(winters: [Winter]) -> BrowserTab {
  tab = open_blank_tab()
  tab.set_frame_rate(1)
  for i, winter in winters {
    name = ["Mochi", "Tofu", "Bean"].get(i) else "Pip"
    if i + 1 < winters.size {
      store_cat(tab, name, winter)
    } else {
      tab.store(:local, "winter", json.encode(Record.of(winter)))
      tab.store(:local, "name", json.encode(Text(name)))
    }
  }

  tab.visit("/")
  tab
}

pub fn send_away(tab: BrowserTab, title: Str) {
  tab.click("Find her a new home: {title}")
  tab.click("Yes, she can go")
}

pub fn visit_cat(tab: BrowserTab, title: Str) { tab.click(css(".member", showing: title)) }

// Opens a portrait of the cat who's being visited.
pub fn open_hers(tab: BrowserTab, month: Str) { tab.click(css(".visit .snapshot", showing: month)) }

pub fn stored_cat(tab: BrowserTab, number: Number) -> Cat? {
  read_cat(number, try tab.stored(:local, "family/{number}"))
}

pub fn family_in(tab: BrowserTab) -> List<Text> { tab.texts(css(".member")) }

// The first room on October 1, in a winter whose every nap is known.
pub fn open_sample_winter() -> BrowserTab { open_with([lived(0, seed: 52295)]) }

pub fn put_on_sweater(tab: BrowserTab) {
  tab.click("Knit her a sweater")
  tab.click("Put it on her")
}

pub fn stored_in(tab: BrowserTab) -> Map<Text, Text> {
  Map.of(tab.stored_keys(:local), key => (key, tab.stored(:local, key) else ""))
}

// Saves a room as another tab would.
pub fn store_room(tab: BrowserTab, room: Room, is_heard: Bool = true) {
  tab.store(:local, "home", json.encode(SavedHome { room }), is_heard: is_heard)
}
