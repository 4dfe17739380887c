import json
import test_tabs { css, open_blank_tab, role, wait }
import ./helpers {
  open_after, open_page, put_on_sweater, saved_after, saved_in, take_away, text_of, x_of,
}
import ./rules/calendar { winter_days }
import ./rules/samples { live_on, lived }
import ./canvases { close_up_color }
import ./rules/room { Room }

with test_tabs

test "a reload keeps her name, her room, her sweater and her coat" {
  set_time_limit(120s)
  tab = open_page()
  tab.type("Her name", "Pilchard")
  take_away(tab, ["Cushion"])
  tab.press_in(role(:button, "Radiator"), "right")
  put_on_sweater(tab)
  tab.click("Hurry this month")
  wait(2500ms)
  tab.click("Pause")
  before = (tab.screen(), close_up_color(tab, 108.0, 180.0))
  tab.reload()
  expect (tab.screen(), close_up_color(tab, 108.0, 180.0)) == before
  expect text_of(tab, ".date") == "October 13" and x_of(tab, "Radiator") == 210
  expect tab.is_visible("Pilchard's first winter") and tab.is_visible("Change her sweater")
}

test "the first kitten is the same after a reload and in another tab, before any day has passed" {
  first = open_page()
  before = first.screen()
  expect open_page().screen() == before
  first.reload()
  expect first.screen() == before
}

test "two tabs that are both playing give her one history" {
  set_time_limit(120s)
  (first, second) = (open_page(), open_page())
  first.click("Start the winter")
  wait(1s)
  second.click("Start the winter")
  wait(9s)
  expect text_of(first, ".date") == "October 4" and text_of(second, ".date") == "October 4"
  expect first.is_visible("Pause") and second.is_visible("Go on")
  take_away(second, ["Cushion"])
  wait(500ms)
  expect text_of(first, ".rating") == text_of(second, ".rating")
    and first.count(css(".rating")) == 4
}

test "the winter ends with March's portrait, and another kitten starts pale" {
  set_time_limit(120s)
  tab = open_after(winter_days - 1)
  tab.click("Go on")
  wait(7s)
  expect text_of(tab, "#portrait-title") == "The March portrait"
  tab.click("Close")
  expect text_of(tab, ".date") == "April 1" and tab.count(css(".snapshot")) == 7
  expect not tab.is_visible("Hurry this month")

  tab.click("Raise another kitten")
  tab.click("Cancel")
  expect text_of(tab, ".date") == "April 1"
  tab.click("Raise another kitten")
  tab.click("Raise her")
  expect close_up_color(tab, 108.0, 180.0).b > 200
  tab.reload()
  expect text_of(tab, ".date") == "October 1" and tab.count(css(".snapshot")) == 1
  expect tab.is_visible("Hurry this month")
}

test "a portrait closes when another tab raises another kitten" {
  set_time_limit(120s)
  (first, second) = (open_after(31), open_page())
  first.click("Open the October portrait")
  expect first.count(css("#print")) == 1
  second.click("Raise another kitten")
  second.click("Raise her")
  wait(500ms)
  expect first.count(css("#print")) == 0 and text_of(first, ".date") == "October 1"
}

test "a sweater can be knitted in one window while the days pass in another" {
  set_time_limit(120s)
  (first, second) = (open_page(frame_rate: 1), open_page(frame_rate: 1))
  first.click("Start the winter")
  second.click("Knit her a sweater")
  wait(3500ms)
  expect text_of(second, ".date") == "October 2" and second.is_visible("Put it on her")
}

test "whatever another tab saves, a portrait stays open just if it's still in the album" {
  set_time_limit(120s)
  (days, seed, stays) = each((32, u16(3), true), (30, u16(3), false), (32, u16(4), false))
  tab = open_after(31)
  tab.set_frame_rate(1)
  tab.click("Open the October portrait")
  tab.store(:local, "winter", saved_after(days, seed: seed))
  wait(500ms)
  expect tab.count(css("#print")) == Int(stays)
}

test "a save that's damaged gives a new kitten in a furnished room" {
  tab = open_page()
  tab.store(:local, "winter", `{"seed":1,"diary":[],"hairs":[[300]]}`)
  tab.store(:local, "home", "not a home")
  tab.reload()
  expect text_of(tab, ".date") == "October 1" and tab.count(css(".handle")) == 4
}

test "a save that has a hair too many is set aside with a warning, and isn't just written over" {
  damaged = saved_after(3).replace(`"hairs":[[`, `"hairs":[[300,`)
  tab = open_page()
  tab.store(:local, "winter", damaged)
  tab.reload()
  expect tab.is_visible("The saved kitten couldn't be read, so this is a new one.")
  expect tab.stored(:local, "winter") == damaged
  tab.click("Start the winter")
  wait(3500ms)
  expect saved_in(tab).day() == 1 and tab.stored(:local, "winter.unread") == damaged
}

test "the days still pass when nothing can be saved" {
  tab = open_page()
  tab.set_storage_full(true)
  take_away(tab, ["Cushion"])
  tab.click("Start the winter")
  wait(6500ms)
  expect text_of(tab, ".date") == "October 3" and tab.count(css(".handle")) == 3
}

test "a first kitten who can't be saved as she arrives still grows, and is saved later" {
  tab = open_blank_tab()
  tab.set_frame_rate(1)
  tab.set_storage_full(true)
  tab.visit("/")
  tab.click("Start the winter")
  wait(3500ms)
  expect text_of(tab, ".date") == "October 2" and tab.stored(:local, "winter") is none
  tab.set_storage_full(false)
  wait(3s)
  expect saved_in(tab).day() == 2
}

// After each of these steps, the claim in kitten.stet compares what's shown with what's saved.
test "while the days are paused, no control changes a hair or a page of the diary" {
  set_time_limit(120s)
  tab = open_after(35)
  before = saved_in(tab)
  tab.type("Her name", "Pilchard")
  tab.click("Add Radiator")
  tab.click("High")
  tab.press_in(role(:button, "Cushion"), "left")
  tab.drag(role(:button, "Cushion"), role(:button, "Marmalade's basket"))
  take_away(tab, ["Windowsill"])
  tab.type("Pose", "Belly up")
  tab.type("Region", "Tail")
  for label in [
    "Knit her a sweater", "Fish", "Put it on her", "Change her sweater", "Take hers off",
    "Her warmth", "Left", "Hair 1, 0% dark", "Open the October portrait", "Earlier portrait",
    "Save", "Close", "Raise another kitten", "Cancel", "Go on", "Pause",
  ] {
    tab.click(label)
  }

  wait(4s)
  expect saved_in(tab) == before and text_of(tab, ".date") == "November 5"
}

test "two tabs that pass a day at the same moment end up with one history" {
  set_time_limit(120s)
  (first, second) = (open_after(12), open_page())
  before = saved_in(first)
  first.click("Go on")
  second.click("Go on")
  wait(10s)
  after = saved_in(first)
  expect after.day() > 12 and after.diary[..12] == before.diary
  for patch, history in before.coat.histories {
    expect after.coat.histories[patch][..history.size] == history
  }

  expect [first, second].all(tab => text_of(tab, ".date") == "October {after.day() + 1}")
  expect first.is_visible("Go on") or second.is_visible("Go on")
}

test "days that couldn't be saved are saved with the next one that can be" {
  tab = open_after(2)
  tab.set_storage_full(true)
  tab.click("Go on")
  wait(6500ms)
  expect saved_in(tab).day() == 2
  tab.set_storage_full(false)
  wait(3s)
  tab.reload()
  expect text_of(tab, ".date") == "October 6"
}

test "a tab that missed another's days catches up, and doesn't save over them" {
  tab = open_after(2)
  tab.store(:local, "winter", saved_after(20), is_heard: false)
  tab.click("Go on")
  wait(3500ms)
  expect saved_in(tab).day() == 20 and text_of(tab, ".date") == "October 21"
}

test "whatever another tab has saved unheard, a passing day takes nothing from it" {
  set_time_limit(120s)
  chilled = lived(2, room: Room())
  (ahead, another, parted) =
    (saved_after(5), saved_after(1, seed: 4), json.encode(Record.of(chilled)))
  tab = open_after(2)
  tab.set_frame_rate(1)
  tab.store(:local, "winter", each(ahead, another, parted), is_heard: false)
  theirs = saved_in(tab)
  tab.click("Go on")
  wait(3500ms)
  expect saved_in(tab) == theirs

  // From there on, this tab raises the kitten that it found.
  tab.click("Go on")
  wait(3500ms)
  var expected = copy theirs
  live_on(edit expected, 1)
  expect saved_in(tab) == expected
}

test "the number of a kitten whose save is damaged isn't used again" {
  set_time_limit(120s)
  tab = open_page(frame_rate: 1)
  if each(true, false) { tab.store(:local, "latest_number", none) }
  for number in 2..=3 {
    tab.store(:local, "winter", "not a kitten")
    tab.reload()
    tab.click("Start the winter")
    wait(3500ms)
    expect text_of(tab, ".papers") == "No. {number}" and saved_in(tab).papers.number == number
  }
}
