import json
import test_tabs { BrowserTab, css, open_blank_tab, wait }
import ./helpers {
  send_away, live_days, open_with, store_cat, open_after, open_page, raise_another, saved_after,
  saved_in, text_of, without_papers,
}
import ./rules/cats { StoredCat }
import ./rules/papers { Papers }
import ./rules/record { Record }
import ./rules/winter { Winter }
import ./rules/samples { lived }

with test_tabs

fn stored_cat(tab: BrowserTab, number: Number) -> Cat? {
  read_cat(number, try tab.stored(:local, "family/{number}"))
}

fn family_in(tab: BrowserTab) -> List<Text> { tab.texts(css(".member")) }

test "raising another kitten moves this one into the family, in every tab" {
  set_time_limit(120s)
  (first, second) = (open_after(3, frame_rate: 1), open_page(frame_rate: 1))
  first.click("Knit her a sweater")
  first.click("Put it on her")
  first.click("Raise another kitten")
  expect first.has_text(css("dialog"), "No. 1 Mochi will move into the family")
  expect first.value("The newcomer's name") == "Mochi"
  expect first.is_checked("A new winter")
  first.type("The newcomer's name", "Tofu")
  first.click("Cancel")
  expect first.is_visible("Mochi's first winter") and family_in(first) == []
  expect saved_in(first) == lived(3) and first.is_visible("Change her sweater")

  raise_another(first, "Tofu")
  wait(500ms)
  for tab in [first, second] {
    expect family_in(tab) == ["No. 1 Mochi 3 days"] and text_of(tab, ".papers") == "No. 2"
    expect tab.is_visible("Tofu's first winter") and text_of(tab, ".date") == "October 1"
    expect tab.is_visible("Knit her a sweater")
  }

  expect stored_cat(first, 1) == Cat { name: "Mochi", winter: lived(3) }
  expect saved_in(first).seed != 3
}

test "Enter in the question is a yes, and Escape isn't, even on the button that says yes" {
  set_time_limit(120s)
  tab = open_after(1, frame_rate: 1)
  for (control, key) in [
    ("Raise her", "escape"),
    ("The newcomer's name", "escape"),
    ("Cancel", "enter"),
  ] {
    tab.click("Raise another kitten")
    tab.press_in(control, key)
    expect tab.count(css("dialog")) == 0 and saved_in(tab) == lived(1)
  }

  tab.click("Raise another kitten")
  tab.press_in(each("The newcomer's name", "A new winter", "Raise her"), "enter")
  expect family_in(tab) == ["No. 1 Mochi 1 day"] and text_of(tab, ".papers") == "No. 2"
}

test "a kitten of 100 days from before there was a family opens as No. 1, and can join it" {
  set_time_limit(120s)
  tab = open_blank_tab()
  tab.set_frame_rate(1)
  tab.store(:local, "winter", without_papers(saved_after(100)))
  tab.visit("/")
  expect text_of(tab, ".papers") == "No. 1" and text_of(tab, ".date") == "January 9"
  expect family_in(tab) == []
  raise_another(tab, "Tofu")
  tab.reload()
  expect family_in(tab) == ["No. 1 Mochi 100 days"] and text_of(tab, ".papers") == "No. 2"
  expect stored_cat(tab, 1)?.winter == lived(100)
}

test "when the storage is full she stays, the page says why, and she can join later" {
  set_time_limit(120s)
  tab = open_after(5, frame_rate: 1)
  tab.set_storage_full(true)
  raise_another(tab, "Tofu")
  expect tab.is_visible("This browser has no room to store Mochi in the family, so she stays.")
  for _ in 0..2 {
    expect tab.is_visible("Mochi's first winter") and text_of(tab, ".date") == "October 6"
    expect family_in(tab) == [] and saved_in(tab) == lived(5)
    tab.reload()
  }

  // A day that couldn't be saved goes with her.
  live_days(tab, 1)
  raise_another(tab, "Tofu")
  expect family_in(tab) == [] and text_of(tab, ".date") == "October 7"
  tab.set_storage_full(false)
  raise_another(tab, "Tofu")
  expect stored_cat(tab, 1)?.winter == lived(6) and text_of(tab, ".papers") == "No. 2"
}

test "she joins with the name and the days that another tab gave her unheard" {
  set_time_limit(120s)
  tab = open_after(2, frame_rate: 1)
  tab.click("Raise another kitten")
  tab.store(:local, "name", `"Pilchard"`, is_heard: false)
  tab.store(:local, "winter", saved_after(4), is_heard: false)
  tab.click("Raise her")
  expect stored_cat(tab, 1) == Cat { name: "Pilchard", winter: lived(4) }
  expect family_in(tab) == ["No. 1 Pilchard 4 days"] and tab.is_visible("Mochi's first winter")
}

fn three_cats() -> List<Winter> { [lived(1), lived(2, number: 2), lived(3, number: 3)] }

test "a cat leaves only after a yes to a question about her, and then in every tab" {
  set_time_limit(120s)
  (first, second) = (open_with(three_cats()), open_page(frame_rate: 1))
  first.click("Find her a new home: No. 1 Mochi")
  expect first.is_visible("Find No. 1 Mochi a new home?")
  first.press("escape")
  expect family_in(first) == ["No. 2 Tofu 2 days", "No. 1 Mochi 1 day"]

  second.click("Find her a new home: No. 1 Mochi")
  send_away(first, "No. 1 Mochi")
  wait(500ms)
  expect family_in(first) == ["No. 2 Tofu 2 days"] and family_in(second) == family_in(first)
  expect first.stored(:local, "family/1") is none and second.count(css("dialog")) == 0
}

test "eight whole winters fit beside a ninth, and a tenth kitten waits for a new home" {
  set_time_limit(300s)
  whole = lived(182)
  cats =
    List.filled_by(8, i => Winter.resumed(Papers { number: i + 1 }, 3, whole.coat, whole.diary))
  tab = open_with(cats + [lived(181, number: 9)])
  tab.click("Go on")
  wait(3500ms)
  tab.reload()
  expect text_of(tab, ".date") == "April 1"
  expect tab.texts(css(".member small")) == List.filled(8, Text("182 days"))

  tab.click("Raise another kitten")
  expect tab.is_visible("The family is full, so Pip stays. Find one of them a new home first.")
  expect tab.count(css("dialog")) == 0 and text_of(tab, ".papers") == "No. 9"
  send_away(tab, "No. 8 Pip")
  raise_another(tab, "Miso")
  expect text_of(tab, ".member strong")
    == "No. 9 Pip | No. 7 Pip | No. 6 Pip | No. 5 Pip | No. 4 Pip | No. 3 Bean | No. 2 Tofu | No. 1 Mochi"
  expect text_of(tab, ".papers") == "No. 10" and stored_cat(tab, 9)?.winter.coat == whole.coat
}

test "a cat who can't be read gets a warning and keeps her text, and the others are still there" {
  set_time_limit(120s)
  tab = open_with(three_cats())
  whole = tab.stored(:local, "family/1") else ""
  (damaged, title) = each(
    (whole.replace(`"hairs":[[`, `"hairs":[[300,`), "No. 1 Mochi"),
    (Text(whole.first_bytes(100)), "No. 1"),
    (whole.replace(`"number":1`, `"number":2`), "No. 1 Mochi"),
  )
  tab.store(:local, "family/1", damaged)
  raise_another(tab, "Pip")
  expect family_in(tab) == [
    "No. 3 Bean 3 days",
    "No. 2 Tofu 2 days",
    "{title} Her save couldn't be read. Its text is kept.",
  ]
  expect tab.stored(:local, "family/1") == damaged
}

test "a damaged kitten's place goes to a new number, and not to a cat that a stale tab shows" {
  set_time_limit(120s)
  tab = open_after(2, frame_rate: 1)
  store_cat(tab, "Mochi", lived(2))
  tab.store(:local, "latest_number", "2", is_heard: false)
  tab.store(:local, "winter", "not a kitten", is_heard: false)
  tab.click("Go on")
  wait(3500ms)
  expect text_of(tab, ".papers") == "No. 3" and family_in(tab) == ["No. 1 Mochi 2 days"]
  expect tab.is_visible("The saved kitten couldn't be read, so this is a new one.")
  expect saved_in(tab).papers.number == 3 and tab.stored(:local, "winter.unread") == "not a kitten"
}

test "a littermate of a cat in the family has her days, and says so even once she has gone" {
  set_time_limit(120s)
  tab = open_with([lived(2, seed: 8), lived(1, number: 2)])
  raise_another(tab, "Bean", littermate: "No. 1 Mochi")
  live_days(tab, 2)
  expect (saved_in(tab).coat, saved_in(tab).diary)
    == (lived(2, seed: 8).coat, lived(2, seed: 8).diary)
  send_away(tab, "No. 1 Mochi")
  tab.reload()
  expect text_of(tab, ".papers") == "No. 3, who shares the winter of No. 1 Mochi"
}

test "a yes to the winter of a cat who has just gone asks for another" {
  set_time_limit(120s)
  tab = open_with([lived(1, seed: 8), lived(1, number: 2)])
  tab.click("Raise another kitten")
  tab.click("The same winter as No. 1 Mochi")
  tab.store(:local, "family/1", none, is_heard: each(true, false))
  tab.click("Raise her")
  expect tab.is_visible("That cat has gone to a new home, so choose another winter.")
  expect text_of(tab, ".papers") == "No. 2" and tab.count(css("dialog input[type=radio]")) == 2
}

test "when two tabs ask about one kitten, the second yes changes nothing" {
  set_time_limit(120s)
  (first, second) = (open_after(2, frame_rate: 1), open_page(frame_rate: 1))
  second.click("Raise another kitten")
  second.type("The newcomer's name", "Bean")
  raise_another(first, "Tofu", littermate: "No. 1 Mochi")
  live_days(first, 5)
  second.click("Raise her")
  expect second.is_visible("Another tab has already raised another kitten, so nothing has changed.")
  for tab in [first, second] {
    expect family_in(tab) == ["No. 1 Mochi 2 days"] and text_of(tab, ".date") == "October 6"
    expect tab.is_visible("Tofu's first winter") and saved_in(tab).coat == lived(5).coat
  }
}

// Her littermate's days are the same as hers, so only their numbers tell them apart.
test "a tab that still shows No. 1 can't save a day over her littermate, or move her again" {
  set_time_limit(120s)
  tab = open_after(2, frame_rate: 1)
  mochi = json.encode(StoredCat { name: "Mochi", record: Record.of(lived(2)) })
  tab.store(:local, "family/1", mochi, is_heard: false)
  tab.store(:local, "winter", saved_after(1, number: 2), is_heard: false)
  tab.store(:local, "name", `"Tofu"`, is_heard: false)
  if each(true, false) {
    tab.click("Go on")
    wait(3500ms)
  } else {
    raise_another(tab, "Bean")
  }

  expect saved_in(tab) == lived(1, number: 2) and tab.stored(:local, "family/1") == mochi
  expect tab.is_visible("Tofu's first winter")
  expect text_of(tab, ".papers") == "No. 2" and family_in(tab) == ["No. 1 Mochi 2 days"]
}
