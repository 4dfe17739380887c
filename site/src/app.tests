import test_tabs { css, open_tab, wait }
import ./helpers { room_color }

with test_tabs

test "the kitten arrives pale" {
  tab = open_tab("/")
  flank = tab.color_at(css("#close-up"), 180.0, 155.0)
  expect flank.r > 235 and flank.g > 225 and flank.b > 210
}

test "the room shows each piece where it stands" {
  tab = open_tab("/")
  wait(100ms)
  expect room_color(tab, 690.0, 402.0).r > 2 * room_color(tab, 690.0, 402.0).g  // The red cushion.
  expect room_color(tab, 890.0, 402.0).r < 2 * room_color(tab, 890.0, 402.0).g
}
