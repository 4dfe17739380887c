import test_tabs { BrowserTab, css, role, wait }
import ../helpers {
  hurry_to_portrait, live_days, open_page, open_sample_winter, raise_another, take_away, text_of,
  x_of,
}
import ../canvases { point_in_room }

with test_tabs

// The numbers under each bed, as its comfort, its company and their total.
fn scores(tab: BrowserTab) -> List<List<Int>> {
  tab.texts(css(".score")).map(score => score.words().list().filter_map(word => word.to_int()))
}

test "each day, the bed that's marked is the one with the most comfort and company" {
  set_time_limit(120s)
  tab = open_page(frame_rate: 1)
  tab.click("Start the winter")
  var used = Set<Text>()
  for _ in 0..12 {
    expect scores(tab).all(score => score[0] + score[1] == score[2])
    chosen = text_of(tab, ".chosen .bed")
    row = tab.texts(css(".rating .bed")).find(chosen) else panic("no bed is marked")
    expect scores(tab).all(score => score[2] <= scores(tab)[row][2])
    expect text_of(tab, "#nap")
      .ends_with(if chosen == "Marmalade's basket" { "Marmalade" } else { chosen.lower_ascii() })
    used.add(chosen)
    wait(3s)
  }

  expect used.size >= 3
}

test "with Marmalade and the window gone, no bed offers any company" {
  tab = open_page()
  expect scores(tab).any(score => score[1] > 0)
  take_away(tab, ["Marmalade's basket", "Windowsill"])
  expect scores(tab).map(score => score[1]) == [0, 0, 0]
}

test "the bars are drawn to the numbers under them" {
  tab = open_page()
  full = tab.bounding_boxes(css(".rating .bar"))[0].width
  for column, kind in ["comfort", "company"] {
    for row, bar in tab.bounding_boxes(css(".rating .{kind}")) {
      expect (160.0 * bar.width / full).is_near(F64(scores(tab)[row][column]), 2.0)
    }
  }
}

test "a littermate sleeps the same after the windowsill is taken away and put back" {
  set_time_limit(120s)
  tab = open_sample_winter()
  habits: List<Text> = [
    "Cushion 12 days",
    "Marmalade's basket 11 days",
    "Windowsill 6 days",
    "Radiator 2 days",
  ]
  hurry_to_portrait(tab)
  expect tab.texts(css(".habits li")) == habits
  tab.click("Close")

  raise_another(tab, "Tofu", littermate: "No. 1 Mochi")
  take_away(tab, ["Windowsill"])
  tab.click("Add Windowsill")
  for _ in 0..11 { tab.press_in(role(:button, "Windowsill"), "right") }
  hurry_to_portrait(tab)
  expect tab.texts(css(".habits li")) == habits
  tab.click("Compare")
  expect text_of(tab, ".side .title") == "No. 2 Tofu · October | No. 1 Mochi · October"
  expect tab.is_visible("No region differs.")
}

test "of two cushions that tie, she takes the one on the left" {
  set_time_limit(120s)
  tab = open_page(frame_rate: 1)
  take_away(tab, ["Radiator", "Windowsill", "Marmalade's basket"])
  tab.click("Add Cushion")
  expect x_of(tab, "Cushion 1") < x_of(tab, "Cushion 2") and scores(tab)[1] == scores(tab)[2]
  expect text_of(tab, ".chosen .bed") == "Cushion 1"
  tab.hover(role(:button, "Cushion 1"))
  tab.pointer_down()
  point_in_room(tab, 870.0, 435.0)
  tab.pointer_up()
  expect x_of(tab, "Cushion 1") > x_of(tab, "Cushion 2") and scores(tab)[1] == scores(tab)[2]
  expect text_of(tab, ".chosen .bed") == "Cushion 2"
}

test "a cushion that's put in another's stead is flattened too, and a second one isn't" {
  set_time_limit(120s)
  tab = open_sample_winter()
  take_away(tab, ["Windowsill", "Radiator", "Marmalade's basket"])
  live_days(tab, 5)
  expect text_of(tab, ".date") == "October 6" and tab.texts(css(".score"))[1] == "54 + 0 = 54"
  take_away(tab, ["Cushion"])
  tab.click("Add Cushion")
  expect scores(tab)[1..] == [[54, 0, 54]]
  tab.click("Add Cushion")
  expect scores(tab)[1..] == [[54, 0, 54], [74, 0, 74]]
  expect text_of(tab, ".chosen .bed") == "Cushion 2"
}
