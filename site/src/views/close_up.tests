import json
import test_tabs { BrowserTab, css, wait }
import ../rules/record { Record }
import ../rules/room { Room }
import ../rules/skin { Region, region_of, site_of }
import ../rules/winter { Home }
import ../helpers { hurry, open_page, take_away, text_of }
import ../canvases { close_up_color, point_in_close_up, scale_of }

with test_tabs

fn click_her(tab: BrowserTab, x: F64, y: F64) {
  point_in_close_up(tab, x, y)
  tab.pointer_down()
  tab.pointer_up()
}

fn hairs(tab: BrowserTab) -> List<Text> {
  List.filled_by(tab.count(css(".hair")), i => tab.name_of(css(".hair:nth-of-type({i + 1})")))
}

test "she arrives pale, and after a month beside Marmalade her tail is dark and one flank is paler" {
  set_time_limit(120s)
  tab = open_page()
  expect close_up_color(tab, 360.0, 330.0).b > 215 and close_up_color(tab, 108.0, 180.0).b > 200
  take_away(tab, ["Cushion", "Radiator", "Windowsill"])
  hurry(tab)
  expect close_up_color(tab, 108.0, 180.0).b < 120
  right = close_up_color(tab, 360.0, 330.0)
  tab.click("Left")
  expect close_up_color(tab, 440.0, 330.0).b > right.b + 40
}

test "a click picks the patch that's in front, and a drag turns her without picking" {
  tab = open_page()
  click_her(tab, 108.0, 180.0)
  expect tab.value("Region") == "tail"
  click_her(tab, 20.0, 20.0)
  expect tab.value("Region") == "tail"

  point_in_close_up(tab, 700.0, 330.0)
  tab.pointer_down()
  point_in_close_up(tab, 100.0, 330.0)
  tab.pointer_up()
  expect tab.value("Region") == "tail"
  click_her(tab, 440.0, 330.0)
  expect tab.value("Region") == "left_flank"
  tab.click("Right")
  click_her(tab, 360.0, 330.0)
  expect tab.value("Region") == "right_flank"
}

test "the keys move the ring from patch to patch, and turn her all the way round" {
  tab = open_page(frame_rate: 1)
  tab.focus(css("#close-up"))
  for _ in 0..9 { tab.press("up") }
  expect tab.value("Region") == "right_flank"
  tab.press("up")
  expect tab.value("Region") == "back"

  for (key, presses, side) in [("shift+left", 6, "Front"), ("shift+right", 18, "Left")] {
    for _ in 0..presses { tab.press(key) }
    expect tab.attribute(side, "aria-pressed") == "true"
  }
}

test "the keys reach any patch, from the middle of its region" {
  set_time_limit(120s)
  tab = open_page(frame_rate: 1)
  winter = json.decode<Record>(tab.stored(:local, "winter") else "").winter()
  warmth = winter.today(Home { room: Room.furnished() }).warmth

  for goal in [2688 + 15 * 40, 3839, 4495, 5056 + 14 * 12] {
    tab.type("Region", region_of(goal).label)
    (from, to) = (site_of(region_of(goal).middle()), site_of(goal))
    tab.focus(css("#close-up"))
    for _ in 0..(to.ring - from.ring).abs() {
      tab.press(if to.ring > from.ring { "right" } else { "left" })
    }

    for _ in 0..(to.spoke - from.spoke).abs() {
      tab.press(if to.spoke > from.spoke { "up" } else { "down" })
    }

    expect tab.value("Region") == region_of(goal).name
    expect text_of(tab, "#skin") == "Its skin is {warmth[goal] / 10}.{warmth[goal] % 10} °C today."
  }
}

test "a patch has the same region and the same hairs in every pose" {
  set_time_limit(120s)
  tab = open_page()
  hurry(tab)
  tab.type("Region", "Left ear")
  before = hairs(tab)
  expect before.size is 7 | 8
  for posture in Posture.all {
    tab.type("Pose", posture.label)
    expect tab.value("Region") == "left_ear" and hairs(tab) == before
  }
}

test "a new hair records the skin and the nap of its day, and the oldest is shed" {
  tab = open_page()
  tab.click("Start the winter")
  var story = ""
  while tab.count(css(".hair")) == 4 {
    skin = text_of(tab, "#skin").replace("Its skin is ", "").replace(" today.", "")
    nap = text_of(tab, "#nap").replace("Mochi is ", "")
    story = "It grew on {text_of(tab, ".date")} at {skin}, while she was {nap}."
    wait(3s)
  }

  expect text_of(tab, "#hair") == "This hair is in her coat. {story}"
  tab.click("Hair 1, 0% dark")
  expect text_of(tab, "#hair").starts_with("This hair has been shed. She was born with it")
  tab.click("Hair 2, 0% dark")
  expect text_of(tab, "#hair").starts_with("This hair is in her coat. She was born with it")
}

test "the warmth lens shows a cold tail on a warm body, and the regions lens tells her sides apart" {
  tab = open_page()
  tab.click("Her warmth")
  (tail, flank) = (close_up_color(tab, 108.0, 180.0), close_up_color(tab, 360.0, 330.0))
  expect tail.b > tail.r and flank.r > flank.b
  tab.click("Regions")
  expect close_up_color(tab, 360.0, 330.0).r > close_up_color(tab, 360.0, 330.0).b
  tab.click("Left")
  expect close_up_color(tab, 440.0, 330.0).r < close_up_color(tab, 440.0, 330.0).b
}

test "a portrait that opens while she's being turned ends the turning" {
  set_time_limit(120s)
  tab = open_page(frame_rate: 1)
  tab.click("Hurry this month")
  point_in_close_up(tab, 780.0, 330.0)
  tab.pointer_down()
  wait(7s)
  tab.pointer_up()
  tab.press("escape")
  point_in_close_up(tab, 100.0, 330.0)
  expect tab.attribute("Right", "aria-pressed") == "true"
}

test "Left and Right show that flank in every pose" {
  tab = open_page()
  tab.click("Regions")
  for (pose, y) in [("Standing", 330.0), ("In a loaf", 320.0), ("Belly up", 380.0)] {
    tab.type("Pose", pose)
    for side in ["Left", "Right"] {
      tab.click(side)
      click_her(tab, 400.0, y)
      expect tab.value("Region") == "{side.lower_ascii()}_flank"
    }
  }
}

test "each region's newest hair names the nap of the day that it grew on" {
  set_time_limit(120s)
  tab = open_page(frame_rate: 1)
  tab.click("Start the winter")
  var stories = List<(Text, Text)>()
  for _ in 0..10 {
    stories.push(("on {text_of(tab, ".date")} at", text_of(tab, "#nap").replace("Mochi is", "")))
    wait(3s)
  }

  for region in Region.all {
    tab.type("Region", region.label)
    told = text_of(tab, "#hair")
    expect stories.any(((date, nap)) => told.contains(date) and told.ends_with("{nap}."))
  }
}

test "a finger that has turned her picks no patch as it lifts, though another is down" {
  tab = open_page(frame_rate: 1)
  (picture, scale) = (css("#close-up"), scale_of(tab, "#close-up", :close_up))
  tab.type("Region", "Tail")
  tab.finger_down(picture, 330.0 * scale, 330.0 * scale)
  tab.finger_move(picture, 360.0 * scale, 330.0 * scale)
  tab.finger_down(picture, 20.0, 20.0, finger: 2)
  tab.finger_up()
  expect tab.value("Region") == "tail"
}
