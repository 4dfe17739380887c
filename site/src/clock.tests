import test_tabs { BrowserTab, css, role, wait }
import ./helpers {
  hurry_to_portrait, name_piece, open_page, open_sample_winter, saved_in, store_room, take_away,
  text_of, x_of,
}

with test_tabs

test "a day takes three seconds, and none passes before the start or in a pause" {
  tab = open_page()
  wait(4s)
  expect text_of(tab, ".date") == "October 1"
  tab.click("Start the winter")
  wait(6500ms)
  expect text_of(tab, ".date") == "October 3"
  tab.click("Pause")
  wait(4s)
  expect text_of(tab, ".date") == "October 3"
  tab.click("Go on")
  wait(3500ms)
  expect text_of(tab, ".date") == "October 4"
}

test "hurrying stops at the end of the month, even if it's asked for twice" {
  set_time_limit(120s)
  tab = open_page()
  tab.click("Hurry this month")
  tab.click("Hurry this month")
  wait(10s)
  expect text_of(tab, ".date") == "November 1"
}

test "no days pass while the tab is hidden" {
  tab = open_page()
  tab.click("Start the winter")
  tab.hide()
  wait(1m)
  tab.show()
  expect text_of(tab, ".date") == "October 1"
}

test "the days stop when the tab is hidden later on, and go on when it's shown again" {
  tab = open_page()
  tab.click("Start the winter")
  wait(3500ms)
  tab.hide()
  wait(1m)
  tab.show()
  expect text_of(tab, ".date") == "October 2"
  wait(3s)
  expect text_of(tab, ".date") == "October 3"
}

test "a day doesn't wait for a piece that's being moved" {
  set_time_limit(120s)
  tab = open_page(frame_rate: 1)
  take_away(tab, ["Radiator", "Windowsill", "Marmalade's basket"])
  name_piece(tab, "Cushion", "moss")
  tab.click("Start the winter")
  wait(2s)
  tab.press_in(role(:button, "moss"), "left")
  wait(1500ms)
  expect saved_in(tab).diary.map(entry => entry.bed_name else "") == ["moss"]
}

test "typing a name pauses the winter, so her portrait has no half of it" {
  set_time_limit(180s)
  (start, between_letters) = each(("Hurry this month", 333ms), ("Start the winter", 4s))
  tab = open_page(frame_rate: 1)
  take_away(tab, ["Radiator", "Windowsill", "Marmalade's basket"])
  tab.click(role(:button, "Cushion"))
  playing = if each(true, false) { tab } else { open_page(frame_rate: 1) }
  playing.click(start)
  wait(between_letters * 2)
  days = saved_in(tab).day()
  expect days > 0
  for letter in ["V", "e", "l", "v", "e", "t"] {
    tab.press_in("Its name", letter)
    wait(between_letters)
    expect text_of(playing, ".play") == "Go on" and tab.is_focused("Its name")
  }

  hurry_to_portrait(playing)
  naps = saved_in(tab).diary[days..].count(entry => entry.nap.bed.bedding == :cushion)
  expect playing.texts(css(".remark", showing: "was her bed"))
    == ["Velvet was her bed on {naps} days."]
}

// Whether the days were stopped, in which case they're started again.
fn was_paused(tab: BrowserTab) -> Bool {
  wait(100ms)
  is_paused = text_of(tab, ".play") != "Pause"
  if is_paused { tab.click(css(".play")) }
  is_paused
}

test "of all the ways to change a piece, just those that change its name pause the winter" {
  set_time_limit(180s)
  tab = open_page(frame_rate: 1)
  playing = if each(true, false) { tab } else { open_page(frame_rate: 1) }
  playing.click("Start the winter")
  tab.click(role(:button, "Radiator"))
  for (typed, is_change) in [
    (" ", false),
    ("Perc", true),
    ("Perc ", false),
    ("", true),
    ("Perch", true),
  ] {
    tab.press_in("Its name", "ctrl+a")
    if typed.is_empty() { tab.press("backspace") } else { tab.paste("Its name", typed) }
    expect was_paused(playing) == is_change
  }

  expect ["Windowsill", "Perch", "Cushion", "Marmalade's basket"].map(piece => x_of(tab, piece))
    == [700, 190, 690, 340]
  expect tab.attribute("Low", "aria-pressed") == "true"

  tab.click(role(:button, "Perch"))
  tab.press_in(role(:button, "Perch"), "right")
  expect not was_paused(playing) and x_of(tab, "Perch") == 210
  for label in ["High", "Take away", "Add Radiator"] {
    tab.click(label)
    expect not was_paused(playing)
  }

  tab.type("Her name", "Pilchard")
  expect not was_paused(playing)
}

test "a tab that has missed a new name pauses before its next day" {
  tab = open_page(frame_rate: 1)
  tab.click("Start the winter")
  var room = Room.furnished()
  room.rename(2, "V")
  store_room(tab, room, is_heard: false)
  wait(3500ms)
  expect text_of(tab, ".date") == "October 1" and text_of(tab, ".play") == "Start the winter"
}

test "names that were loaded don't pause the winter, and two spellings count apart" {
  set_time_limit(120s)
  tab = open_sample_winter()
  name_piece(tab, "Cushion", "Big Red")
  name_piece(tab, "Marmalade's basket", "big red")
  tab.reload()
  hurry_to_portrait(tab)
  expect tab.texts(css(".remark"))
    .ends_with(["Big Red was her bed on 12 days.", "big red was her bed on 11 days."])
}
