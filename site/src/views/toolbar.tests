import test_tabs { BrowserTab, css, role, wait }
import ../helpers { name_piece, open_after, open_page, raise_another, take_away, text_of, x_of }

with test_tabs

fn bars(tab: BrowserTab) -> Text { text_of(tab, ".rating .bed") }
fn tags(tab: BrowserTab) -> Text { text_of(tab, ".tag") }

test "a name shows at once, and so does a new one, or none" {
  set_time_limit(120s)
  tab = open_page(frame_rate: 1)
  take_away(tab, ["Radiator", "Windowsill", "Marmalade's basket"])
  tab.click(role(:button, "Cushion"))
  for (typed, label, ending) in [
    ("  Velvet ", "Velvet", "on the cushion (Velvet)"),
    ("Moss", "Moss", "on the cushion (Moss)"),
    ("  ", "Cushion", "on the cushion"),
  ] {
    tab.type("Its name", typed)
    expect bars(tab) == "Bare floor | {label}" and text_of(tab, "#picked") == label
    expect text_of(tab, "#nap").ends_with(ending) and tab.name_of(css("#room")).ends_with(ending)
    expect tab.name_of(css(".handle")) == label
    expect tags(tab) == if typed.is_blank() { "" } else { label }
  }
}

test "naming one cushion renumbers no other, and one that's added in its place has no name" {
  set_time_limit(120s)
  tab = open_page(frame_rate: 1)
  for _ in 0..2 { tab.click("Add Cushion") }
  expect tags(tab) == "Cushion 1 | Cushion 2 | Cushion 3"
  name_piece(tab, "Cushion 2", "Velvet")
  expect tags(tab) == "Cushion 1 | Velvet | Cushion 3"
  expect bars(tab).ends_with("Radiator | Cushion 1 | Marmalade's basket | Velvet | Cushion 3")
  tab.click(role(:button, "Cushion 3"))
  expect tab.value("Its name") == ""
  take_away(tab, ["Velvet"])
  tab.click("Add Cushion")
  expect tab.value("Its name") == "" and text_of(tab, "#picked") == "Cushion 2"
  expect bars(tab).ends_with("Radiator | Cushion 1 | Marmalade's basket | Cushion 3 | Cushion 2")
  expect tags(tab) == "Cushion 1 | Cushion 3 | Cushion 2"
}

test "the keys reach the field and edit the name, and leave the piece where it is" {
  set_time_limit(120s)
  tab = open_page(frame_rate: 1)
  tab.resize(390, 800)
  tab.press_in(role(:button, "Cushion"), "enter")
  for _ in 0..12 {
    if not tab.is_focused("Its name") { tab.press("tab") }
  }

  before = tab.bounding_box(css(".handle[aria-pressed=true]"))
  for key in [
    "m", "y", "space", "b", "e", "d", "x", "y", "left", "backspace", "delete", "up", "down",
    "right",
  ] {
    tab.press(key)
  }

  expect tab.value("Its name") == "my bed" and text_of(tab, "#picked") == "my bed"
  expect x_of(tab, "my bed") == 690 and tab.bounding_box(role(:button, "my bed")) == before
  for _ in 0..20 { tab.press("w") }
  expect tab.value("Its name") == "my bed{"w".repeat(14)}"
}

test "a name outlasts a move, a turn of the dial, a reload and another kitten" {
  set_time_limit(120s)
  tab = open_after(1, frame_rate: 1)
  name_piece(tab, "Radiator", "Perch")
  tab.click("High")
  tab.press_in(role(:button, "Perch"), "right")
  raise_another(tab, "Tofu")
  tab.reload()
  tab.click(role(:button, "Perch"))
  expect tab.value("Its name") == "Perch" and tab.attribute("High", "aria-pressed") == "true"
  expect x_of(tab, "Perch") == 210 and text_of(tab, ".papers") == "No. 2"
}

test "two tabs that name pieces at once keep each other's names, and their fields follow" {
  set_time_limit(120s)
  (first, second) = (open_page(frame_rate: 1), open_page(frame_rate: 1))
  second.click(role(:button, "Radiator"))
  name_piece(first, "Cushion", "Velvet ")
  second.type("Its name", "Perch")
  wait(500ms)
  for tab in [first, second] {
    expect bars(tab) == "Bare floor | Windowsill | Perch | Velvet | Marmalade's basket"
  }

  name_piece(second, "Velvet", "Moss")
  wait(500ms)
  expect first.value("Its name") == "Moss" and text_of(first, "#picked") == "Moss"
}
