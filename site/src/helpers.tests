import test_tabs { BrowserTab, TestColor, css, open_blank_tab }

// The color at a point of the room's picture, which is 960 units wide at any size.
pub fn room_color(tab: BrowserTab, x: F64, y: F64) -> TestColor {
  scale = tab.bounding_box(css("#room")).width / 960.0
  tab.color_at(css("#room"), x * scale, y * scale)
}

// Opens the page with few frames a second, so that days pass quickly in a test.
pub fn open_page() -> BrowserTab {
  tab = open_blank_tab()
  tab.set_frame_rate(4)
  tab.visit("/")
  tab
}

pub fn text_of(tab: BrowserTab, selector: Str) -> Text { tab.texts(css(selector)).join(" | ") }
