import json
import random
import test_tabs { BrowserTab, css, open_blank_tab, wait }
import ../helpers { hurry, open_page, put_on_sweater, take_away, text_of }
import ../rules/knitting { Knitting }
import ../canvases { close_up_color, room_color }

with test_tabs

pub fn holes(tab: BrowserTab) -> Int { tab.count(css(".stitch[aria-pressed=true]")) }

fn open_blank_chart() -> BrowserTab {
  tab = open_page()
  tab.click("Knit her a sweater")
  tab.click("No holes")
  tab
}

test "a stroke opens each stitch that it crosses, and ends when the pointer is lifted" {
  tab = open_blank_chart()
  tab.hover("Hole in row 2, column 2")
  tab.pointer_down()
  for column in [3, 2, 3, 4] { tab.hover("Hole in row 2, column {column}") }
  tab.pointer_up()
  tab.hover("Hole in row 5, column 5")
  expect holes(tab) == 3
  tab.click("Hole in row 2, column 3")
  expect holes(tab) == 2 and tab.attribute("Hole in row 2, column 4", "aria-pressed") == "true"
}

test "a quick stroke leaves no gaps" {
  tab = open_blank_chart()
  tab.hover("Hole in row 2, column 2")
  tab.pointer_down()
  tab.hover("Hole in row 2, column 8")
  tab.pointer_up()
  expect holes(tab) == 7
}

test "in any direction, one jump of the pointer opens just the stitches on its way" {
  set_time_limit(120s)
  (across, down) = each((0, 1), (0, -1), (-1, 0), (1, 1), (-1, 1))
  tab = open_blank_chart()
  line = List.filled_by(5, i => "Hole in row {5 + i * down}, column {6 + i * across}")
  tab.hover(line[0])
  tab.pointer_down()
  tab.hover(line[4])
  tab.pointer_up()
  expect line.all(stitch => tab.attribute(stitch, "aria-pressed") == "true") and holes(tab) == 5
}

test "a stroke that runs off the chart opens the stitches up to its edge" {
  tab = open_blank_chart()
  tab.hover("Hole in row 5, column 8")
  tab.pointer_down()
  tab.hover(css("#fitting"))
  tab.pointer_up()
  expect holes(tab) == 4
}

test "the chart can be knitted with the keys" {
  tab = open_blank_chart()
  tab.focus("Hole in row 1, column 1")
  for key in ["up", "down", "right", "enter"] { tab.press(key) }
  expect holes(tab) == 1 and tab.attribute("Hole in row 2, column 2", "aria-pressed") == "true"
}

test "time stands still while knitting, and closing keeps the work without dressing her" {
  tab = open_page()
  tab.click("Start the winter")
  tab.click("Knit her a sweater")
  tab.click("Stripes")
  wait(10s)
  tab.press("escape")
  expect text_of(tab, ".date") == "October 1"
  wait(3500ms)
  expect text_of(tab, ".date") == "October 2"
  tab.click("Knit her a sweater")
  expect holes(tab) == 54
}

test "unfinished knitting is still there after a reload" {
  tab = open_blank_chart()
  tab.click("Hole in row 2, column 3")
  tab.reload()
  tab.click("Knit her a sweater")
  expect holes(tab) == 1
}

test "a look at a ready-made pattern doesn't wipe out a chart that was drawn by hand" {
  tab = open_blank_chart()
  expect tab.is_disabled("Your own")
  tab.click("Hole in row 2, column 3")
  tab.click("Fish")
  expect holes(tab) == 50
  tab.click("Your own")
  expect holes(tab) == 1
}

test "a heart that she wears for a month shows in her fur, and stays when the sweater comes off" {
  set_time_limit(120s)
  tab = open_page()
  take_away(tab, ["Radiator", "Windowsill", "Cushion"])
  put_on_sweater(tab)
  hurry(tab)
  expect text_of(tab, "#hair").ends_with("with her sweater on.")
  tab.click("Change her sweater")
  expect tab.is_disabled("Put it on her")
  tab.click("Take hers off")
  expect tab.is_visible("Knit her a sweater")
  expect close_up_color(tab, 395.0, 350.0).b + 30 < close_up_color(tab, 290.0, 350.0).b
}

test "she's drawn in her sweater in the room, but not in the close-up" {
  tab = open_page()
  take_away(tab, ["Radiator", "Windowsill", "Cushion", "Marmalade's basket"])
  wait(3s)
  expect room_color(tab, 476.0, 404.0).g > 180
  tab.click("Knit her a sweater")
  tab.click("No holes")
  tab.click("Put it on her")
  wait(3s)
  expect room_color(tab, 476.0, 404.0).g < 90 and close_up_color(tab, 360.0, 330.0).g > 200
}

// The stitches that are holes, as the page has saved them.
fn saved_holes(tab: BrowserTab) -> List<Stitch> {
  saved = json.decode<Knitting>(tab.stored(:local, "knitting") else "").chart
  List
    .filled_by(stitch_count, i => i)
    .filter_map(i => if saved.is_open[i] { Stitch.of(i) } else { none })
}

fn open_on_phone() -> BrowserTab {
  tab = open_blank_tab()
  tab.set_frame_rate(1)
  tab.add_touch_screen()
  tab.resize(390, 800)
  tab.visit("/")
  tab.tap("Knit her a sweater")
  tab.tap("No holes")
  tab
}

test "a thumb that rests on the chart doesn't spoil a finger's stroke" {
  set_time_limit(120s)
  (tab, has_thumb) = (open_on_phone(), each(true, false))
  thumb = "Hole in row 9, column 1"
  if has_thumb { tab.finger_down(thumb, 10.0, 10.0, finger: 2) }
  tab.finger_down("Hole in row 1, column 3", 10.0, 10.0)
  for column in 4..=11 {
    if has_thumb {
      tab.finger_move(thumb, 10.0 + F64(column % 2), 10.0, finger: 2)
    }

    tab.finger_move("Hole in row 1, column {column}", 10.0, 10.0)
  }

  tab.finger_up()
  if has_thumb { tab.finger_up(finger: 2) }
  tab.reload()
  tab.tap("Knit her a sweater")
  expect holes(tab) == 9 + Int(has_thumb)
  expect saved_holes(tab) == [2, 3, 4, 5, 6, 7, 8, 9, 10] + if has_thumb { [88] } else { [] }
}

data Finger { row: Int, column: Int, opens: Bool }

fn Finger.label(self) -> Text { "Hole in row {@row + 1}, column {@column + 1}" }

// Fingers go down, slide along a row or a column and lift, in any order.
test "however three fingers take turns, each changes just the stitches that it touches" {
  set_time_limit(180s)
  tab = open_on_phone()
  var rng = random.new(each(0..3)), fingers = Map<Int, Finger>(), expected = Set<Int>()
  for _ in 0..20 {
    id = 1 + rng.below(3)
    var touched = List<Finger>()
    if fingers.get(id) is some(from) {
      if rng.below(4) == 0 {
        tab.finger_up(finger: id)
        _ = fingers.swap_remove(id)
      } else {
        to = if rng.below(2) == 0 {
          Finger { ..from, row: rng.below(rows) }
        } else {
          Finger { ..from, column: rng.below(columns) }
        }

        for row in min(from.row, to.row)..=max(from.row, to.row) {
          for column in min(from.column, to.column)..=max(from.column, to.column) {
            touched.push(Finger { ..from, row, column })
          }
        }

        tab.finger_move(to.label(), 10.0, 10.0, finger: id)
        fingers[id] = to
      }
    } else {
      (row, column) = (rng.below(rows), rng.below(columns))
      fingers[id] = Finger { row, column, opens: not expected.has(row * columns + column) }
      touched.push(fingers[id])
      tab.finger_down(fingers[id].label(), 10.0, 10.0, finger: id)
    }

    for finger in touched {
      stitch = finger.row * columns + finger.column
      if finger.opens { expected.add(stitch) } else { _ = expected.swap_remove(stitch) }
    }

    expect Set.of(saved_holes(tab).map(stitch => Int(stitch))) == expected
  }
}

test "a tab that has missed another's knitting changes none of it but the stitch that's touched" {
  tab = open_page(frame_rate: 1)
  tab.click("Knit her a sweater")
  var drawn = Pattern.plain.sweater()
  drawn.is_open[13] = true
  tab.store(:local, "knitting", json.encode(Knitting(drawn)), is_heard: false)
  is_touched = each(true, false)
  tab.click(if is_touched { "Hole in row 1, column 1" } else { "Put it on her" })
  expect saved_holes(tab) == if is_touched { [0, 13] } else { [13] }
}
