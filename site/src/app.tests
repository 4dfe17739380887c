import test_tabs { css, open_tab }

with test_tabs

test "the kitten arrives pale" {
  tab = open_tab("/")
  flank = tab.color_at(css("#close-up"), 380.0, 340.0)
  expect flank.r > 235 and flank.g > 225 and flank.b > 210
}
