import test_tabs { css, open_blank_tab, role, wait }
import ./helpers { hurry, open_page, open_with, take_away }
import ./rules/samples { lived }
import ./canvases { room_color }

with test_tabs

test "the room shows each piece where it stands" {
  tab = open_page()
  wait(500ms)
  expect room_color(tab, 690.0, 402.0).r > 2 * room_color(tab, 690.0, 402.0).g  // The red cushion.
  expect room_color(tab, 890.0, 402.0).r < 2 * room_color(tab, 890.0, 402.0).g
}

test "the picture on the wall is her latest portrait" {
  set_time_limit(120s)
  tab = open_page()
  wait(500ms)
  expect room_color(tab, 445.0, 94.0).b > 170
  hurry(tab)
  wait(500ms)
  expect room_color(tab, 445.0, 94.0).b < 120
}

test "the page fits a phone, and so do its dialogs" {
  tab = open_page()
  tab.resize(360, 740)
  tab.click(role(:button, "Radiator"))
  expect not tab.overflows_horizontally(css("html"))
  for opener in ["Knit her a sweater", "Open the Arrival portrait"] {
    tab.click(opener)
    expect not tab.overflows_horizontally(css("dialog"))
      and tab.bounding_box(css("dialog")).width <= 360.0
    tab.click("Close")
  }
}

test "the widest name fits a phone, on the page and in every dialog" {
  tab = open_page(frame_rate: 1)
  tab.resize(360, 740)
  tab.type("Her name", "W".repeat(20))
  tab.click("Start the winter")
  wait(3500ms)
  var spilled = List<Text>()
  if tab.overflows_horizontally(css("html")) { spilled.push("the page") }
  for opener in ["Knit her a sweater", "Open the Arrival portrait", "Raise another kitten"] {
    tab.click(opener)
    if tab.overflows_horizontally(css("dialog, dialog :is(h2, p)")) { spilled.push(opener) }
    tab.press("escape")
  }

  expect spilled == []
}

// Whether the cushion is drawn where its handle is, in a page that opens at this size.
fn is_cushion_in_place(width: Int, pixel_ratio: F64) -> Bool {
  tab = open_blank_tab()
  tab.set_frame_rate(4)
  tab.resize(width, 700, pixel_ratio: pixel_ratio)
  tab.visit("/")
  wait(500ms)
  [404.0, 440.0].all(y => room_color(tab, 690.0, y).r > 2 * room_color(tab, 690.0, y).g)
}

// At 324, the room is as wide as a canvas is before it's been given a size.
test "the pieces are drawn under their handles, at any width and sharpness" {
  set_time_limit(120s)
  (width, pixel_ratio) = each((323, 1.0), (324, 1.0), (324, 2.0), (390, 3.0), (1600, 1.0))
  expect is_cushion_in_place(width, pixel_ratio)
}

test "no run of clicks and keys makes it panic" {
  set_time_limit(300s)
  open_page().run_random_steps(120)
}

test "no run of clicks and keys makes it panic when there's a family" {
  set_time_limit(300s)
  tab = open_with([lived(31), lived(2, number: 2), lived(31, number: 3)])
  tab.click("Open the October portrait")
  tab.click("Compare")
  tab.run_random_steps(80)
}

test "the kitten in the room wears the coat that she has grown" {
  set_time_limit(120s)
  tab = open_page()
  take_away(tab, ["Radiator", "Windowsill", "Cushion", "Marmalade's basket"])
  hurry(tab)
  wait(3s)
  back = room_color(tab, 476.0, 404.0)
  expect 90 < back.b < 190 and back.r > back.b
}
