import test_tabs { BrowserTab, TestColor, css, wait }
import ../helpers {
  open_after, open_hers, open_page, open_with, raise_another, send_away, text_of, visit_cat,
}
import ../paint/colors { difference_color }
import ../rules/samples { lived, piece_at, room_with }
import ../canvases { color_on }

with test_tabs

// The numbers in one column of a dialog's table, where the regions are column 1.
fn column(tab: BrowserTab, within: Str, position: Int) -> List<Int> {
  cells = tab.texts(css("{within} td:nth-child({position})"))
  expect cells.size == 15
  cells.map(cell => cell.replace("%", "").to_int() else panic("{cell} isn't a number"))
}

// This point is on her flank from either side.
fn flank(tab: BrowserTab, picture: Str, side: Str) -> TestColor {
  color_on(tab, "{picture} .seen-{side} canvas", :likeness, 340.0, 290.0)
}

// It's above 0 for orange, and below for blue.
fn tint(tab: BrowserTab, side: Str) -> Int {
  flank(tab, ".third", side).r - flank(tab, ".third", side).b
}

test "moving the basket shows as opposite colors on her flanks, and swapping turns them" {
  set_time_limit(120s)
  rooms = [340, 620].map(x => room_with([piece_at(:basket, x, depth: 240)]))
  tab = open_with([lived(61, room: rooms[0]), lived(61, number: 2, room: rooms[1])])
  visit_cat(tab, "No. 1 Mochi")
  open_hers(tab, "November")
  tab.click("Compare")
  expect text_of(tab, ".side .title") == "No. 1 Mochi · November | No. 2 Tofu · November"
  differences = column(tab, ".comparison", 4)
  expect text_of(tab, ".comparison tr:is(:nth-child(9), :nth-child(10)) td:first-child")
    == "Left flank | Right flank"
  expect 19 <= differences[7] <= 23 and -23 <= differences[8] <= -19
  expect tint(tab, "left") > 80 and tint(tab, "right") < -80
  expect flank(tab, ".side:first-child", "left").b > flank(tab, ".side:nth-child(2)", "left").b + 30
  (verdict, first_left) = (text_of(tab, ".verdict"), flank(tab, ".side:first-child", "left"))

  tab.press_in("Swap", "enter")
  expect text_of(tab, ".side .title") == "No. 2 Tofu · November | No. 1 Mochi · November"
  expect column(tab, ".comparison", 4) == differences.map(points => -points)
    and tab.is_focused("Swap")
  expect tint(tab, "left") < -80 and tint(tab, "right") > 80
  expect flank(tab, ".side:nth-child(2)", "left") == first_left
  expect text_of(tab, ".verdict") != verdict
    and text_of(tab, ".verdict").replace("paler", "darker") == verdict.replace("paler", "darker")
}

test "littermates' March portraits give fifteen zeros and a plain picture" {
  set_time_limit(120s)
  tab = open_with([lived(182), lived(182, number: 2)])
  tab.click("Open the March portrait")
  tab.click("Compare")
  expect text_of(tab, ".side .title") == "No. 2 Tofu · March | No. 1 Mochi · March"
  expect column(tab, ".comparison", 4) == List.filled(15, 0)
  expect text_of(tab, ".verdict") == "No region differs."
  expect tint(tab, "left").abs() < 8 and tint(tab, "right").abs() < 8
}

test "a comparison has the numbers and the beds of its two portraits" {
  set_time_limit(120s)
  tab = open_after(65, frame_rate: 1)
  tab.click("Open the November portrait")
  tab.click("Region by region")
  (november, change) = (column(tab, ".portrait", 2), column(tab, ".portrait", 3))
  november_beds = text_of(tab, ".habit")
  tab.click("Earlier portrait")
  (october, october_beds) = (column(tab, ".portrait", 2), text_of(tab, ".habit"))

  tab.click("Compare")
  expect [2, 3, 4].map(position => column(tab, ".comparison", position))
    == [october, november, change]
  expect text_of(tab, ".side:first-child .habit") == october_beds
  expect text_of(tab, ".side:nth-child(2) .habit") == november_beds

  tab.type("First month", "Arrival")
  tab.type("Second month", "October")
  expect column(tab, ".comparison", 4) == october and tint(tab, "right") > 80
  expect tab.is_visible("Nowhere yet. She had only just arrived.")
}

test "either cat can be changed, and only months that she lived through are offered" {
  set_time_limit(120s)
  tab = open_with([lived(61), lived(40, number: 2), lived(1, number: 3)])
  tab.click("Go on")
  tab.click("Open the Arrival portrait")
  tab.click("Compare")
  tab.type("Second cat", "No. 1 Mochi")
  tab.type("Second month", "November")
  tab.press_in("First cat", "down")
  expect text_of(tab, ".side .title") == "No. 2 Tofu · Arrival | No. 1 Mochi · November"
  tab.type("Second cat", "No. 2 Tofu")
  expect text_of(tab, ".side .title") == "No. 2 Tofu · Arrival | No. 2 Tofu · October"
  expect tab.value("Second month") == "31"
    and tab.count(css("[aria-label='Second month'] option")) == 2
  wait(7s)
  expect text_of(tab, ".date") == "October 2"
}

test "a comparison closes when either of its cats leaves in another tab" {
  set_time_limit(120s)
  first = open_with([lived(1), lived(1, number: 2), lived(1, number: 3)])
  second = open_page(frame_rate: 1)
  first.click("Open the Arrival portrait")
  first.click("Compare")
  if each(true, false) { first.click("Swap") }
  send_away(second, "No. 1 Mochi")
  wait(500ms)
  expect first.count(css(".comparison")) == 1
  send_away(second, "No. 2 Tofu")
  wait(500ms)
  expect first.count(css(".comparison")) == 0 and first.count(css(".portrait")) == 1
}

test "the family, a visit, a portrait and a comparison fit a phone, with the widest name" {
  set_time_limit(120s)
  tab = open_after(31, frame_rate: 1)
  tab.resize(390, 800)
  name = "W".repeat(20)
  tab.type("Her name", name)
  raise_another(tab, name, littermate: "No. 1 {name}")
  tab.click("Find her a new home: No. 1 {name}")
  expect not tab.overflows_horizontally(css("html, dialog, dialog h2"))
  tab.press("escape")
  visit_cat(tab, "No. 1")
  open_hers(tab, "October")
  tab.click("Region by region")
  tab.click("Compare")
  expect not tab.overflows_horizontally(
    css("dialog, dialog :is(h2, h3, section, td, div:has(> table))")
  )
  expect tab.bounding_boxes(css("dialog")).all(box => box.x >= 0.0 and box.x + box.width <= 390.0)
}

test "a larger difference has a stronger tint, and five points stand out from none" {
  sign = each(1, -1)
  strength = List.filled_by(101, points => {
    color = difference_color(sign * points)
    3.0 * 244.0 - color.red - color.green - color.blue
  })

  expect strength[0] == 0.0 and strength[5] > 120.0
  for points in 1..=100 {
    color = difference_color(sign * points)
    expect strength[points] > strength[points - 1] and (color.red > color.blue) == (sign > 0)
  }
}
