import test_tabs { BrowserTab, css, role, wait }
import ./helpers { open_page, take_away, text_of, x_of }
import ./canvases { point_in_room, room_color }

with test_tabs

fn start_dragging_cushion(tab: BrowserTab) {
  tab.hover(role(:button, "Cushion"))
  tab.pointer_down()
  point_in_room(tab, 850.0, 420.0)
  expect x_of(tab, "Cushion") == 850
}

test "a dragged cushion is drawn where it's dropped" {
  tab = open_page()
  start_dragging_cushion(tab)
  tab.pointer_up()
  tab.hover("Start the winter")
  wait(500ms)
  expect x_of(tab, "Cushion") == 850
  (there, gone) = (room_color(tab, 850.0, 454.0), room_color(tab, 690.0, 454.0))
  expect there.r > 2 * there.g and gone.r < 2 * gone.g
}

test "Escape puts back a piece that's being dragged" {
  tab = open_page()
  start_dragging_cushion(tab)
  tab.press("escape")
  point_in_room(tab, 800.0, 420.0)
  tab.pointer_up()
  expect x_of(tab, "Cushion") == 690
}

test "a touch that the browser takes over puts the piece back, and the next one works" {
  tab = open_page()
  cushion = role(:button, "Cushion")
  tab.finger_down(cushion, 50.0, 30.0)
  tab.finger_move(cushion, 150.0, 30.0)
  expect x_of(tab, "Cushion") > 750
  tab.cancel_touch()
  expect x_of(tab, "Cushion") == 690
  start_dragging_cushion(tab)
}

test "the keys move a piece, and take it away" {
  tab = open_page()
  tab.press_in(role(:button, "Radiator"), "right")
  tab.press("right")
  expect x_of(tab, "Radiator") == 230
  tab.press("delete")
  expect text_of(tab, ".rating .bed") == "Bare floor | Windowsill | Marmalade's basket | Cushion"
}

test "pieces can be added up to a limit, and are numbered" {
  tab = open_page()
  expect tab.is_disabled("Add Marmalade's basket")
  tab.click("Add Cushion")
  tab.click("Add Cushion")
  expect tab.is_disabled("Add Cushion")
  expect text_of(tab, "#picked") == "Cushion 3"
  take_away(tab, ["Cushion 1"])
  expect tab.is_enabled("Add Cushion") and tab.is_visible(role(:button, "Cushion 2"))
}

test "a window that has no space is refused with a reason" {
  tab = open_page()
  tab.click("Add Windowsill")
  for _ in 0..10 { tab.press_in(role(:button, "Windowsill 2"), "left") }
  tab.hover(role(:button, "Windowsill 1"))
  tab.pointer_down()
  point_in_room(tab, 670.0, 100.0)
  tab.pointer_up()
  tab.click("Add Windowsill")
  expect tab.is_visible("There's no space for that. Try moving things closer together.")
}

test "with every bed gone she sleeps on the floor, and she takes a cushion as soon as there's one" {
  tab = open_page()
  take_away(tab, ["Cushion", "Radiator", "Windowsill", "Marmalade's basket"])
  expect text_of(tab, "#nap").ends_with("on the bare floor")
  wait(3s)
  expect room_color(tab, 470.0, 415.0).b > 180
  tab.click("Add Cushion")
  expect text_of(tab, "#nap").ends_with("on the cushion")
}

test "turning a radiator from off to high warms the air at it by 11.2 degrees" {
  tab = open_page()
  tab.click(role(:button, "Radiator"))
  tab.click("Off")
  before = text_of(tab, "#air").words().list()[4].to_float() else panic("no temperature")
  tab.click("High")
  after = text_of(tab, "#air").words().list()[4].to_float() else panic("no temperature")
  expect (after - before).is_near(11.2, 0.11)
}

test "a portrait that opens in the middle of a drag doesn't leave the piece stuck to the pointer" {
  set_time_limit(120s)
  tab = open_page(frame_rate: 1)
  tab.click("Hurry this month")
  start_dragging_cushion(tab)
  wait(7s)
  tab.pointer_up()
  tab.click("Close")
  tab.point_at(role(:button, "Cushion"), 10.0, 30.0)
  expect x_of(tab, "Cushion") == 850
}

test "Escape puts a piece back wherever the focus is" {
  tab = open_page()
  start_dragging_cushion(tab)
  tab.press_in("Start the winter", "escape")
  expect x_of(tab, "Cushion") == 690
}

test "a piece that another tab takes away in the middle of a drag doesn't block the next one" {
  set_time_limit(120s)
  (tab, other) = (open_page(frame_rate: 1), open_page(frame_rate: 1))
  start_dragging_cushion(tab)
  take_away(other, ["Cushion"])
  wait(500ms)
  tab.pointer_up()
  tab.hover(role(:button, "Radiator"))
  tab.pointer_down()
  point_in_room(tab, 400.0, 300.0)
  tab.pointer_up()
  expect x_of(tab, "Radiator") == 400
}

test "a piece that's deleted in the middle of a drag doesn't block the next one" {
  tab = open_page(frame_rate: 1)
  start_dragging_cushion(tab)
  tab.press("delete")
  tab.pointer_up()
  tab.hover(role(:button, "Radiator"))
  tab.pointer_down()
  point_in_room(tab, 400.0, 300.0)
  expect x_of(tab, "Radiator") == 400 and tab.count(css(".handle")) == 3
}
