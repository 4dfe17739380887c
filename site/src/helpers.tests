import test_tabs { BrowserTab, TestColor, css }

// The color at a point of the room's picture, which is 960 units wide at any size.
pub fn room_color(tab: BrowserTab, x: F64, y: F64) -> TestColor {
  scale = tab.bounding_box(css("#room")).width / 960.0
  tab.color_at(css("#room"), x * scale, y * scale)
}
