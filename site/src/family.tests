import test_tabs { BrowserTab, css, open_blank_tab, wait }
import ./helpers {
  live_days, lived, open_after, open_page, raise_another, saved_after, saved_in, text_of,
  without_papers,
}
import ./rules/winter { Winter }

with test_tabs

fn stored_cat(tab: BrowserTab, number: Number) -> Cat? {
  read_cat(number, try tab.stored(:local, "family/{number}"))
}

fn family_in(tab: BrowserTab) -> List<Text> { tab.texts(css(".member")) }

test "raising another kitten moves this one into the family, in every tab" {
  set_time_limit(120s)
  (first, second) = (open_after(3, frame_rate: 1), open_page(frame_rate: 1))
  first.click("Knit her a sweater")
  first.click("Put it on her")
  first.click("Raise another kitten")
  expect first.has_text(css("dialog"), "No. 1 Mochi will move into the family")
  expect first.value("The newcomer's name") == "Mochi"
  first.type("The newcomer's name", "Tofu")
  first.click("Cancel")
  expect first.is_visible("Mochi's first winter") and family_in(first) == []
  expect saved_in(first) == lived(3) and first.is_visible("Change her sweater")

  raise_another(first, "Tofu")
  wait(500ms)
  for tab in [first, second] {
    expect family_in(tab) == ["No. 1 Mochi 3 days"] and text_of(tab, ".papers") == "No. 2"
    expect tab.is_visible("Tofu's first winter") and text_of(tab, ".date") == "October 1"
    expect tab.is_visible("Knit her a sweater")
  }

  expect stored_cat(first, 1) == Cat { name: "Mochi", winter: lived(3) }
  expect saved_in(first).seed != 3
}

test "a kitten of 100 days from before there was a family opens as No. 1, and can join it" {
  set_time_limit(120s)
  tab = open_blank_tab()
  tab.set_frame_rate(1)
  tab.store(:local, "winter", without_papers(saved_after(100)))
  tab.visit("/")
  expect text_of(tab, ".papers") == "No. 1" and text_of(tab, ".date") == "January 9"
  expect family_in(tab) == []
  raise_another(tab, "Tofu")
  tab.reload()
  expect family_in(tab) == ["No. 1 Mochi 100 days"] and text_of(tab, ".papers") == "No. 2"
  expect stored_cat(tab, 1)?.winter == lived(100)
}

test "when the storage is full she stays, the page says why, and she can join later" {
  set_time_limit(120s)
  tab = open_after(5, frame_rate: 1)
  tab.set_storage_full(true)
  raise_another(tab, "Tofu")
  expect tab.is_visible("This browser has no room to store Mochi in the family, so she stays.")
  for _ in 0..2 {
    expect tab.is_visible("Mochi's first winter") and text_of(tab, ".date") == "October 6"
    expect family_in(tab) == [] and saved_in(tab) == lived(5)
    tab.reload()
  }

  // A day that couldn't be saved goes with her.
  live_days(tab, 1)
  raise_another(tab, "Tofu")
  expect family_in(tab) == [] and text_of(tab, ".date") == "October 7"
  tab.set_storage_full(false)
  raise_another(tab, "Tofu")
  expect stored_cat(tab, 1)?.winter == lived(6) and text_of(tab, ".papers") == "No. 2"
}

test "she joins with the name and the days that another tab gave her unheard" {
  tab = open_after(2, frame_rate: 1)
  tab.click("Raise another kitten")
  tab.store(:local, "name", `"Pilchard"`, is_heard: false)
  tab.store(:local, "winter", saved_after(4), is_heard: false)
  tab.click("Raise her")
  expect stored_cat(tab, 1) == Cat { name: "Pilchard", winter: lived(4) }
  expect family_in(tab) == ["No. 1 Pilchard 4 days"] and tab.is_visible("Mochi's first winter")
}
