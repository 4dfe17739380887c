import test_tabs { role, wait }
import ./helpers { open_page, saved_in, take_away, text_of }

with test_tabs

test "a day takes three seconds, and none passes before the start or in a pause" {
  tab = open_page()
  wait(4s)
  expect text_of(tab, ".date") == "October 1"
  tab.click("Start the winter")
  wait(6500ms)
  expect text_of(tab, ".date") == "October 3"
  tab.click("Pause")
  wait(4s)
  expect text_of(tab, ".date") == "October 3"
  tab.click("Go on")
  wait(3500ms)
  expect text_of(tab, ".date") == "October 4"
}

test "hurrying stops at the end of the month, even if it's asked for twice" {
  set_time_limit(120s)
  tab = open_page()
  tab.click("Hurry this month")
  tab.click("Hurry this month")
  wait(10s)
  expect text_of(tab, ".date") == "November 1"
}

test "no days pass while the tab is hidden" {
  tab = open_page()
  tab.click("Start the winter")
  tab.hide()
  wait(1m)
  tab.show()
  expect text_of(tab, ".date") == "October 1"
}

test "the days stop when the tab is hidden later on, and go on when it's shown again" {
  tab = open_page()
  tab.click("Start the winter")
  wait(3500ms)
  tab.hide()
  wait(1m)
  tab.show()
  expect text_of(tab, ".date") == "October 2"
  wait(3s)
  expect text_of(tab, ".date") == "October 3"
}

test "a day waits for a name that's being typed, but not for a piece that's being moved" {
  set_time_limit(120s)
  tab = open_page(frame_rate: 1)
  take_away(tab, ["Radiator", "Windowsill", "Marmalade's basket"])
  tab.click("Start the winter")
  tab.click(role(:button, "Cushion"))
  for letter in ["m", "o", "s", "s"] {
    wait(1s)
    tab.press_in("Its name", letter)
  }

  wait(2s)
  tab.press_in(role(:button, "moss"), "left")
  wait(1500ms)
  expect saved_in(tab).diary.map(entry => entry.bed_name else "") == ["moss"]
}
