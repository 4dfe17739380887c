// A yes to another kitten: the question, the move, and what other windows do meanwhile.
import json
import test_tabs { BrowserTab, css, open_blank_tab, role, wait }
import ./helpers {
  family_in, hurry, live_days, name_piece, open_after, open_page, open_sample_winter, open_with,
  put_on_sweater, raise_another, saved_after, saved_in, send_away, stored_cat, stored_in, text_of,
}
import ./rules/cats { Cat, StoredCat }
import ./rules/record { Record }
import ./rules/samples { lived }

with test_tabs

test "raising another kitten moves this one into the family, in every tab" {
  set_time_limit(120s)
  (first, second) = (open_after(3, frame_rate: 1), open_page(frame_rate: 1))
  put_on_sweater(first)
  first.click("Raise another kitten")
  expect first.has_text(css("dialog"), "No. 1 Mochi will move into the family")
  expect first.value("The newcomer's name") == "Mochi"
  expect first.is_checked("A new winter")
  first.type("The newcomer's name", "Tofu")
  first.click("Cancel")
  expect first.is_visible("Mochi's first winter") and family_in(first) == []
  expect saved_in(first) == lived(3) and first.is_visible("Change her sweater")

  raise_another(first, "Tofu")
  wait(500ms)
  for tab in [first, second] {
    expect family_in(tab) == ["No. 1 Mochi 3 days"] and text_of(tab, ".papers") == "No. 2"
    expect tab.is_visible("Tofu's first winter") and text_of(tab, ".date") == "October 1"
    expect tab.is_visible("Knit her a sweater")
  }

  expect stored_cat(first, 1) == Cat { name: "Mochi", winter: lived(3) }
  expect saved_in(first).seed != 3
}

test "Enter in the question is a yes, and Escape isn't, even on the button that says yes" {
  set_time_limit(120s)
  tab = open_after(1, frame_rate: 1)
  for (control, key) in [
    ("Raise her", "escape"),
    ("The newcomer's name", "escape"),
    ("Cancel", "enter"),
  ] {
    tab.click("Raise another kitten")
    tab.press_in(control, key)
    expect tab.count(css("dialog")) == 0 and saved_in(tab) == lived(1)
  }

  tab.click("Raise another kitten")
  tab.press_in(each("The newcomer's name", "A new winter", "Raise her"), "enter")
  expect family_in(tab) == ["No. 1 Mochi 1 day"] and text_of(tab, ".papers") == "No. 2"
}

test "no day passes while she's being given up, and Escape keeps her" {
  tab = open_after(3)
  tab.click("Go on")
  tab.click("Raise another kitten")
  wait(7s)
  tab.press("escape")
  expect text_of(tab, ".date") == "October 4" and saved_in(tab).day() == 3
}

test "when the storage is full she stays, the page says why, and she can join later" {
  set_time_limit(120s)
  tab = open_after(5, frame_rate: 1)
  tab.set_storage_full(true)
  raise_another(tab, "Tofu")
  expect tab.is_visible("This browser has no room to store Mochi in the family, so she stays.")
  for _ in 0..2 {
    expect tab.is_visible("Mochi's first winter") and text_of(tab, ".date") == "October 6"
    expect family_in(tab) == [] and saved_in(tab) == lived(5)
    tab.reload()
  }

  // A day that couldn't be saved goes with her.
  live_days(tab, 1)
  raise_another(tab, "Tofu")
  expect family_in(tab) == [] and text_of(tab, ".date") == "October 7"
  tab.set_storage_full(false)
  raise_another(tab, "Tofu")
  expect stored_cat(tab, 1)?.winter == lived(6) and text_of(tab, ".papers") == "No. 2"
}

test "she joins with the name and the days that another tab gave her unheard" {
  set_time_limit(120s)
  tab = open_after(2, frame_rate: 1)
  tab.click("Raise another kitten")
  tab.store(:local, "name", `"Pilchard"`, is_heard: false)
  tab.store(:local, "winter", saved_after(4), is_heard: false)
  tab.click("Raise her")
  expect stored_cat(tab, 1) == Cat { name: "Pilchard", winter: lived(4) }
  expect family_in(tab) == ["No. 1 Pilchard 4 days"] and tab.is_visible("Mochi's first winter")
}

test "a littermate of a cat in the family has her days, and says so even once she has gone" {
  set_time_limit(120s)
  tab = open_with([lived(2, seed: 8), lived(1, number: 2)])
  raise_another(tab, "Bean", littermate: "No. 1 Mochi")
  live_days(tab, 2)
  expect (saved_in(tab).coat, saved_in(tab).diary)
    == (lived(2, seed: 8).coat, lived(2, seed: 8).diary)
  send_away(tab, "No. 1 Mochi")
  tab.reload()
  expect text_of(tab, ".papers") == "No. 3, who shares the winter of No. 1 Mochi"
}

test "a yes to the winter of a cat who has just gone asks for another" {
  set_time_limit(120s)
  tab = open_with([lived(1, seed: 8), lived(1, number: 2)])
  tab.click("Raise another kitten")
  tab.click("The same winter as No. 1 Mochi")
  tab.store(:local, "family/1", none, is_heard: each(true, false))
  tab.click("Raise her")
  expect tab.is_visible("That cat has gone to a new home, so choose another winter.")
  expect text_of(tab, ".papers") == "No. 2" and tab.count(css("dialog input[type=radio]")) == 2
}

test "a yes that was about one kitten doesn't give up the next" {
  tab = open_after(3)
  tab.click("Raise another kitten")
  tab.store(:local, "winter", saved_after(20, seed: 9))
  wait(500ms)
  tab.click("Raise her")
  expect saved_in(tab).day() == 20 and text_of(tab, ".date") == "October 21"
  expect tab.is_visible("Another tab has already raised another kitten, so nothing has changed.")
}

test "whatever is saved while the question is open, a yes gives up that kitten and no other" {
  set_time_limit(120s)
  (seed, is_heard) = (each(u16(3), u16(9)), each(true, false))
  tab = open_after(1)
  tab.set_frame_rate(1)
  tab.click("Raise another kitten")
  tab.store(:local, "winter", saved_after(2, seed: seed), is_heard: is_heard)
  wait(500ms)
  tab.click("Raise her")
  days = if seed == 3 { 0 } else { 2 }
  expect saved_in(tab).day() == days and text_of(tab, ".date") == "October {days + 1}"
}

test "when two tabs ask about one kitten, the second yes changes nothing" {
  set_time_limit(120s)
  (first, second) = (open_after(2, frame_rate: 1), open_page(frame_rate: 1))
  second.click("Raise another kitten")
  second.type("The newcomer's name", "Bean")
  raise_another(first, "Tofu", littermate: "No. 1 Mochi")
  live_days(first, 5)
  second.click("Raise her")
  expect second.is_visible("Another tab has already raised another kitten, so nothing has changed.")
  for tab in [first, second] {
    expect family_in(tab) == ["No. 1 Mochi 2 days"] and text_of(tab, ".date") == "October 6"
    expect tab.is_visible("Tofu's first winter") and saved_in(tab).coat == lived(5).coat
  }
}

// Her littermate's days are the same as hers, so only their numbers tell them apart.
test "a tab that still shows No. 1 can't save a day over her littermate, or move her again" {
  set_time_limit(120s)
  tab = open_after(2, frame_rate: 1)
  mochi = json.encode(StoredCat { name: "Mochi", record: Record.of(lived(2)) })
  tab.store(:local, "family/1", mochi, is_heard: false)
  tab.store(:local, "winter", saved_after(1, number: 2), is_heard: false)
  tab.store(:local, "name", `"Tofu"`, is_heard: false)
  if each(true, false) {
    tab.click("Go on")
    wait(3500ms)
  } else {
    raise_another(tab, "Bean")
  }

  expect saved_in(tab) == lived(1, number: 2) and tab.stored(:local, "family/1") == mochi
  expect tab.is_visible("Tofu's first winter")
  expect text_of(tab, ".papers") == "No. 2" and family_in(tab) == ["No. 1 Mochi 2 days"]
}

// Who's there: the present kitten's papers, name and date, her sweater's button, and the family.
fn household(tab: BrowserTab) -> List<Text> {
  [
    text_of(tab, ".papers").cut(',').0,
    tab.value("Her name"),
    text_of(tab, ".date"),
    text_of(tab, "[aria-label=Furniture] .row:first-child .end"),
    text_of(tab, ".member"),
  ]
}

const tofu: List<Text> = ["No. 2", "Tofu", "October 1", "Knit her a sweater", "No. 1 Mochi 2 days"]

fn open_dressed(days: Int) -> BrowserTab {
  tab = open_after(days, frame_rate: 1)
  put_on_sweater(tab)
  tab
}

// A window hears of another's saves a moment late, so it may save a day of a kitten who has left.
test "a day that ends in another window just after a yes doesn't undo it" {
  set_time_limit(120s)
  tab = open_dressed(2)
  raise_another(tab, "Tofu", littermate: each(none, some("No. 1 Mochi")))
  tab.store(:local, "winter", saved_after(3))
  wait(500ms)
  for _ in 0..2 {
    expect household(tab) == tofu
    tab.reload()
  }
}

// The keys that differ from `before`, with what they hold now.
fn saves_since(before: Map<Text, Text>, tab: BrowserTab) -> List<(Text, Text)> {
  stored_in(tab).map((key, text) => (key, text)).filter(((key, text)) => before.get(key) != text)
}

// What a window saves for these steps, if it starts as `tab` is now and hears nothing more from it.
fn unheard_saves(tab: BrowserTab, steps: fn(BrowserTab)) -> List<(Text, Text)> {
  (before, other) = (stored_in(tab), open_blank_tab(browser: "unheard"))
  other.set_frame_rate(1)
  for key, text in before { other.store(:local, key, text) }
  other.visit("/")
  steps(other)
  saves = saves_since(before, other)
  other.close()
  saves
}

// All the ways to save something about the kitten or her home, short of raising another.
type Deed = live_a_day | rename_her | move_a_piece | name_a_piece | change_her_sweater

fn Deed.do_in(self, tab: BrowserTab) {
  match self {
    :live_a_day => live_days(tab, 1)
    :rename_her => tab.type("Her name", "Pilchard")
    :move_a_piece => tab.press_in(role(:button, "Cushion"), "left")
    :name_a_piece => name_piece(tab, "Cushion", "Velvet")
    :change_her_sweater => for label in ["Change her sweater", "Fish", "Put it on her"] {
      tab.click(label)
    }
  }
}

test "a yes holds whole, whatever a window that hasn't heard of it saves" {
  set_time_limit(180s)
  (tab, deed) = (open_dressed(2), each(Deed.all))
  late = unheard_saves(tab, other => deed.do_in(other))
  expect not late.is_empty()
  raise_another(tab, "Tofu")
  for (key, text) in late { tab.store(:local, key, text) }
  wait(500ms)
  expect household(tab) == tofu
  tab.reload()
  expect household(tab) == tofu
}

test "of two yeses at once, one holds whole, and the window of the other says why" {
  set_time_limit(180s)
  tab = open_dressed(2)
  late = unheard_saves(tab, other => raise_another(other, "Bean", littermate: "No. 1 Mochi"))
  raise_another(tab, "Tofu")
  for (key, text) in each(late, late.reversed()) {
    tab.store(:local, key, text)
    wait(500ms)
    is_bean = text_of(tab, ".papers") == "No. 2, who shares the winter of No. 1 Mochi"
    expect household(tab) == if is_bean { ["No. 2", "Bean"] + tofu[2..] } else { tofu }
    expect tab.is_visible("Another tab raised a kitten at the same moment, so Tofu hasn't come.")
      == is_bean
  }

  tab.reload()
  expect tab.value("Her name") == "Bean"
}

test "whichever one of a yes's saves is lost, it holds whole or not at all" {
  set_time_limit(180s)
  tab = open_dressed(2)
  (before, mochi) = (stored_in(tab), household(tab))
  raise_another(tab, "Tofu")
  for (key, text) in saves_since(before, tab) {
    // Nothing else is saved unless her copy is, as `hand_over` claims.
    if key == "family/1" { continue }
    tab.store(:local, key, before.get(key), is_heard: false)
    tab.reload()
    expect household(tab) == tofu or household(tab) == mochi
    tab.store(:local, key, text, is_heard: false)
  }
}

test "a late day of the last kitten's takes nothing from a newcomer who has grown and been dressed" {
  set_time_limit(120s)
  tab = open_dressed(2)
  raise_another(tab, "Tofu")
  tab.type("Her name", "Miso")
  put_on_sweater(tab)
  live_days(tab, 1)
  tab.store(:local, "winter", saved_after(3))
  wait(500ms)
  tab.reload()
  expect household(tab) == ["No. 2", "Miso", "October 2", "Change her sweater", tofu[4]]
}

test "a tab that has missed a yes does nothing to the newcomer that was meant for the last kitten" {
  set_time_limit(180s)
  tab = open_dressed(2)
  for (key, text) in unheard_saves(tab, other => raise_another(other, "Tofu")) {
    tab.store(:local, key, text, is_heard: false)
  }

  match each(Deed.live_a_day, Deed.rename_her, Deed.change_her_sweater) {
    :live_a_day => {
      tab.click("Go on")
      wait(3500ms)
    }
    :rename_her => tab.press_in("Her name", "x")
    deed => deed.do_in(tab)
  }

  expect household(tab) == tofu
}

test "a newcomer with a blank name is The kitten, after a reload and in the family" {
  set_time_limit(120s)
  tab = open_sample_winter()
  hurry(tab)
  raise_another(tab, "   ")
  expect text_of(tab, "#album-title") == "The kitten's first winter"
  tab.reload()
  expect text_of(tab, "#album-title") == "The kitten's first winter"
  hurry(tab)
  raise_another(tab, "Bean")
  expect family_in(tab) == ["No. 2 The kitten 31 days", "No. 1 Mochi 31 days"]
}

// No. 2 came as Tofu, and is now Miso, in a sweater and a month old. Then one save is cut short.
fn open_with_damaged(key: Str) -> BrowserTab {
  tab = open_after(31, frame_rate: 1)
  raise_another(tab, "Tofu")
  tab.type("Her name", "Miso")
  put_on_sweater(tab)
  hurry(tab)
  whole = stored_in(tab)[key]
  tab.store(:local, key, whole.first_bytes(whole.size - 5), is_heard: false)
  tab.reload()
  tab
}

const mochi_of_a_month = "No. 1 Mochi 31 days"

test "a damaged yes takes nothing from a newcomer who has been saved, or from the next" {
  set_time_limit(120s)
  tab = open_with_damaged("arrival")
  expect household(tab) == ["No. 2", "Miso", "November 1", "Change her sweater", mochi_of_a_month]
  raise_another(tab, "Pip")
  expect household(tab)[..4] == ["No. 3", "Pip", "October 1", "Knit her a sweater"]
  expect family_in(tab) == ["No. 2 Miso 31 days", mochi_of_a_month]
}

test "a damaged name gives way to the one that she came with" {
  set_time_limit(120s)
  tab = open_with_damaged("name")
  expect household(tab) == ["No. 2", "Tofu", "November 1", "Change her sweater", mochi_of_a_month]
}

test "a newcomer's damaged winter gives a warning, and a new kitten with her name and sweater" {
  set_time_limit(120s)
  tab = open_with_damaged("winter")
  expect tab.is_visible("The saved kitten couldn't be read, so this is a new one.")
  expect household(tab) == ["No. 3", "Miso", "October 1", "Change her sweater", mochi_of_a_month]
}
