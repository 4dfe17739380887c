import test_tabs { css, open_tab, wait }
import ./helpers { room_color }

with test_tabs

test "the room shows each piece where it stands" {
  tab = open_tab("/")
  wait(100ms)
  expect room_color(tab, 690.0, 402.0).r > 2 * room_color(tab, 690.0, 402.0).g  // The red cushion.
  expect room_color(tab, 890.0, 402.0).r < 2 * room_color(tab, 890.0, 402.0).g
}
