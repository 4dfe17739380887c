import test_tabs { css, wait }
import ./rules/papers { Papers }
import ./rules/winter { Winter }
import ./rules/samples { lived }
import ./helpers {
  family_in, open_after, open_page, open_with, raise_another, saved_in, send_away, store_cat,
  stored_cat, text_of,
}

with test_tabs

fn three_cats() -> List<Winter> { [lived(1), lived(2, number: 2), lived(3, number: 3)] }

test "a cat leaves only after a yes to a question about her, and then in every tab" {
  set_time_limit(120s)
  (first, second) = (open_with(three_cats()), open_page(frame_rate: 1))
  first.click("Find her a new home: No. 1 Mochi")
  expect first.is_visible("Find No. 1 Mochi a new home?")
  first.press("escape")
  expect family_in(first) == ["No. 2 Tofu 2 days", "No. 1 Mochi 1 day"]

  second.click("Find her a new home: No. 1 Mochi")
  send_away(first, "No. 1 Mochi")
  wait(500ms)
  expect family_in(first) == ["No. 2 Tofu 2 days"] and family_in(second) == family_in(first)
  expect first.stored(:local, "family/1") is none and second.count(css("dialog")) == 0
}

test "eight whole winters fit beside a ninth, and a tenth kitten waits for a new home" {
  set_time_limit(300s)
  whole = lived(182)
  cats =
    List.filled_by(8, i => Winter.resumed(Papers { number: i + 1 }, 3, whole.coat, whole.diary))
  tab = open_with(cats + [lived(181, number: 9)])
  tab.click("Go on")
  wait(3500ms)
  tab.reload()
  expect text_of(tab, ".date") == "April 1"
  expect tab.texts(css(".member small")) == List.filled(8, Text("182 days"))

  tab.click("Raise another kitten")
  expect tab.is_visible("The family is full, so Pip stays. Find one of them a new home first.")
  expect tab.count(css("dialog")) == 0 and text_of(tab, ".papers") == "No. 9"
  send_away(tab, "No. 8 Pip")
  raise_another(tab, "Miso")
  expect text_of(tab, ".member strong")
    == "No. 9 Pip | No. 7 Pip | No. 6 Pip | No. 5 Pip | No. 4 Pip | No. 3 Bean | No. 2 Tofu | No. 1 Mochi"
  expect text_of(tab, ".papers") == "No. 10" and stored_cat(tab, 9)?.winter.coat == whole.coat
}

test "a cat who can't be read gets a warning and keeps her text, and the others are still there" {
  set_time_limit(120s)
  tab = open_with(three_cats())
  whole = tab.stored(:local, "family/1") else ""
  (damaged, title) = each(
    (whole.replace(`"hairs":[[`, `"hairs":[[300,`), "No. 1 Mochi"),
    (Text(whole.first_bytes(100)), "No. 1"),
    (whole.replace(`"number":1`, `"number":2`), "No. 1 Mochi"),
  )
  tab.store(:local, "family/1", damaged)
  raise_another(tab, "Pip")
  expect family_in(tab) == [
    "No. 3 Bean 3 days",
    "No. 2 Tofu 2 days",
    "{title} Her save couldn't be read. Its text is kept.",
  ]
  expect tab.stored(:local, "family/1") == damaged
}

test "a damaged kitten's place goes to a new number, and not to a cat that a stale tab shows" {
  set_time_limit(120s)
  tab = open_after(2, frame_rate: 1)
  store_cat(tab, "Mochi", lived(2))
  tab.store(:local, "latest_number", "2", is_heard: false)
  tab.store(:local, "winter", "not a kitten", is_heard: false)
  tab.click("Go on")
  wait(3500ms)
  expect text_of(tab, ".papers") == "No. 3" and family_in(tab) == ["No. 1 Mochi 2 days"]
  expect tab.is_visible("The saved kitten couldn't be read, so this is a new one.")
  expect saved_in(tab).papers.number == 3 and tab.stored(:local, "winter.unread") == "not a kitten"
}
