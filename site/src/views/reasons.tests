import test_tabs { BrowserTab, css, wait }
import ../helpers { open_page, take_away, text_of }

with test_tabs

// The numbers under each bed, as its comfort, its company and their total.
fn scores(tab: BrowserTab) -> List<List<Int>> {
  tab.texts(css(".score")).map(score => score.words().list().filter_map(word => word.to_int()))
}

test "each day, the bed that's marked is the one with the most comfort and company" {
  set_time_limit(120s)
  tab = open_page(frame_rate: 1)
  tab.click("Start the winter")
  var used = Set<Text>()
  for _ in 0..12 {
    expect scores(tab).all(score => score[0] + score[1] == score[2])
    chosen = text_of(tab, ".chosen .bed")
    row = tab.texts(css(".rating .bed")).find(chosen) else panic("no bed is marked")
    expect scores(tab).all(score => score[2] <= scores(tab)[row][2])
    expect text_of(tab, "#nap")
      .ends_with(if chosen == "Marmalade's basket" { "Marmalade" } else { chosen.lower_ascii() })
    used.add(chosen)
    wait(3s)
  }

  expect used.size >= 3
}

test "with Marmalade and the window gone, no bed offers any company" {
  tab = open_page()
  expect scores(tab).any(score => score[1] > 0)
  take_away(tab, ["Marmalade's basket", "Windowsill"])
  expect scores(tab).map(score => score[1]) == [0, 0, 0]
}

test "the bars are drawn to the numbers under them" {
  tab = open_page()
  full = tab.bounding_boxes(css(".rating .bar"))[0].width
  for column, kind in ["comfort", "company"] {
    for row, bar in tab.bounding_boxes(css(".rating .{kind}")) {
      expect (160.0 * bar.width / full).is_near(F64(scores(tab)[row][column]), 2.0)
    }
  }
}
