import test_tabs { BrowserTab, TestColor, css, open_blank_tab, role, wait }

// The color at a point of the room's picture, which is 960 units wide at any size.
pub fn room_color(tab: BrowserTab, x: F64, y: F64) -> TestColor {
  scale = tab.bounding_box(css("#room")).width / 960.0
  tab.color_at(css("#room"), x * scale, y * scale)
}

// Opens the page with few frames a second, so that days pass quickly in a test.
pub fn open_page(frame_rate: Int = 4) -> BrowserTab {
  tab = open_blank_tab()
  tab.set_frame_rate(frame_rate)
  tab.visit("/")
  tab
}

pub fn text_of(tab: BrowserTab, selector: Str) -> Text { tab.texts(css(selector)).join(" | ") }

// Moves the pointer to a point of the room's picture, while it's held down.
pub fn point_in_room(tab: BrowserTab, x: F64, y: F64) {
  scale = tab.bounding_box(css("#room")).width / 960.0
  tab.point_at(css("#room"), x * scale, y * scale)
}

// How far across the room the middle of a piece is.
pub fn x_of(tab: BrowserTab, piece: Str) -> Int {
  (room, box) = (tab.bounding_box(css("#room")), tab.bounding_box(role(:button, piece)))
  ((box.x + box.width / 2.0 - room.x) * 960.0 / room.width).round().to_int_clamped()
}

pub fn take_away(tab: BrowserTab, pieces: [Str]) {
  for piece in pieces {
    tab.click(role(:button, piece))
    tab.click("Take away")
  }
}

// Takes a point of the close-up, which is 800 units wide at any size, to the screen's pixels.
fn in_close_up(tab: BrowserTab, units: F64) -> F64 {
  units * tab.bounding_box(css("#close-up")).width / 800.0
}

pub fn close_up_color(tab: BrowserTab, x: F64, y: F64) -> TestColor {
  tab.color_at(css("#close-up"), in_close_up(tab, x), in_close_up(tab, y))
}

pub fn point_in_close_up(tab: BrowserTab, x: F64, y: F64) {
  tab.point_at(css("#close-up"), in_close_up(tab, x), in_close_up(tab, y))
}

// Hurries to the end of the month, where its portrait opens.
pub fn hurry_to_portrait(tab: BrowserTab) {
  tab.click("Hurry this month")
  wait(6500ms)
}

pub fn hurry(tab: BrowserTab) {
  hurry_to_portrait(tab)
  tab.click("Close")
}
