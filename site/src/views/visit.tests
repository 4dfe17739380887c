import test_tabs { BrowserTab, TestColor, becomes_true, css, wait }
import ../helpers {
  hurry, open_after, open_hers, open_page, open_with, raise_another, send_away, text_of, visit_cat,
}
import ../rules/samples { lived }
import ../canvases { flank_in_print, tail_in_thumbnail }

with test_tabs

// The words, the numbers and a flank of the portrait that's open, which is then closed.
fn read_portrait(tab: BrowserTab) -> (Text, TestColor) {
  tab.click("Region by region")
  seen = (text_of(tab, ".portrait"), flank_in_print(tab, 340.0))
  tab.press("escape")
  seen
}

fn read_tail(tab: BrowserTab, within: Str) -> (List<Text>, Text) {
  tab.type(css("{within} [aria-label=Region]"), "Tail")
  hairs = List.filled_by(
    tab.count(css("{within} .hair")),
    i => tab.name_of(css("{within} .hair:nth-of-type({i + 1})")),
  )
  (hairs, text_of(tab, "{within} .told"))
}

test "Mochi's name, portraits and hairs are as they were, after Tofu's whole winter" {
  set_time_limit(300s)
  tab = open_after(45, frame_rate: 1)
  tab.click("Open the October portrait")
  (october, tail) = (read_portrait(tab), read_tail(tab, "main"))
  raise_another(tab, "Tofu")
  stored = tab.stored(:local, "family/1")
  tab.type("Her name", "Bean")
  for _ in 0..6 { hurry(tab) }
  tab.reload()
  expect text_of(tab, ".date") == "April 1" and text_of(tab, ".member") == "No. 1 Mochi 45 days"

  visit_cat(tab, "No. 1 Mochi")
  expect text_of(tab, ".visit hgroup") == "Mochi's first winter No. 1"
  expect text_of(tab, ".visit li strong") == "Arrival | October"
  expect read_tail(tab, ".visit") == tail and tail.0.size >= 8
  open_hers(tab, "October")
  expect tab.is_disabled("Later portrait")
  tab.click("Save")
  expect becomes_true(5s, () => not tab.downloads().is_empty())
  expect tab.downloads()[0].name == "Mochi - October.png"
  expect read_portrait(tab) == october and tab.stored(:local, "family/1") == stored
}

test "a cat can be visited by the keys alone, and no day passes meanwhile" {
  set_time_limit(120s)
  tab = open_with([lived(31), lived(1, number: 2)])
  tab.click("Go on")
  tab.press_in(css(".member"), "enter")
  expect text_of(tab, ".visit [role=tab]") == "Her coat | Regions"
  for _ in 0..6 { tab.press_in(css("#visit-close-up"), "shift+left") }
  expect text_of(tab, ".visit .segmented [aria-pressed=true]") == "Front"
  tab.press_in(css(".visit .snapshot", showing: "October"), "enter")
  wait(4s)
  tab.press("escape")
  expect tab.is_focused(css(".visit .snapshot", showing: "October"))
  wait(4s)
  tab.press("escape")
  expect tab.is_focused(css(".member")) and text_of(tab, ".date") == "October 2"
  wait(3500ms)
  expect text_of(tab, ".date") == "October 3"
}

test "a visit closes when that cat leaves in another tab, and for nothing else" {
  set_time_limit(120s)
  first = open_with([lived(1), lived(1, number: 2), lived(1, number: 3)])
  second = open_page(frame_rate: 1)
  visit_cat(first, "No. 1 Mochi")
  open_hers(first, "Arrival")
  send_away(second, "No. 2 Tofu")
  raise_another(second, "Pip")
  wait(500ms)
  expect first.count(css("dialog")) == 2
  send_away(second, "No. 1 Mochi")
  wait(500ms)
  expect first.count(css("dialog")) == 0
}

test "the family shows each cat's latest portrait, and not her last day" {
  set_time_limit(120s)
  tab = open_with([lived(31), lived(30, number: 2), lived(0, number: 3)])
  tails = [1, 2].map(position => tail_in_thumbnail(tab, ".family li:nth-child({position})"))
  expect tails[0].r > 200 and tails[1].r < 160
}
