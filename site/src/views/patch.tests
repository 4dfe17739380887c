import json
import test_tabs { BrowserTab, css, role }
import ../helpers {
  live_days, name_piece, open_hers, open_page, open_with, raise_another, saved_in, take_away,
  text_of, visit_cat,
}
import ../rules/papers { Papers }
import ../rules/room { Name, Piece, Place, Room }
import ../rules/sweater { Pattern }
import ../rules/winter { Home }
import ../rules/samples { lived }

with test_tabs

// The story of the ringed patch's first new hair, from the words "while she was".
fn first_story(tab: BrowserTab, prefix: Str = "") -> Text {
  tab.click(css("{if prefix.is_empty() { "" } else { ".visit " }}.hair:nth-of-type(5)"))
  text_of(tab, "#{prefix}hair").cut_text("while she was ").1 else panic("she was born with it")
}

test "a hair's story keeps the name that her bed had that day, whatever becomes of the bed" {
  set_time_limit(120s)
  tab = open_page(frame_rate: 1)
  take_away(tab, ["Radiator", "Windowsill", "Marmalade's basket"])
  name_piece(tab, "Cushion", "Velvet")
  is_dressed = each(false, true)
  if is_dressed {
    tab.click("Knit her a sweater")
    tab.click("Put it on her")
  }

  live_days(tab, 10)
  story = first_story(tab)
  expect story.ends_with(
    if is_dressed {
      "on the cushion (Velvet), with her sweater on."
    } else {
      "on the cushion (Velvet)."
    }
  )

  tab.type("Its name", "Moss")
  expect first_story(tab) == story

  // The new cushion has the id of the one that's gone.
  take_away(tab, ["Moss"])
  for _ in 0..3 { tab.click("Add Cushion") }
  tab.type("Its name", "Impostor")
  expect first_story(tab) == story

  raise_another(tab, "Tofu")
  name_piece(tab, "Impostor", "Tofu's")
  tab.reload()
  visit_cat(tab, "No. 1 Mochi")
  expect first_story(tab, prefix: "visit-") == story
}

test "a hair that grew in an unnamed bed has no brackets, even if the bed has a number" {
  set_time_limit(120s)
  tab = open_page(frame_rate: 1)
  take_away(tab, ["Cushion", "Windowsill", "Marmalade's basket"])
  tab.click("Add Radiator")
  live_days(tab, 10)
  expect first_story(tab).ends_with("on the radiator.")
  expect text_of(tab, "#nap").ends_with("on the radiator")
    and tab.is_visible(role(:button, "Radiator 2"))
}

// Today's words, a hair's story and October's remarks, for the present kitten and for No. 1.
fn every_word(tab: BrowserTab) -> List<Text> {
  var words: List<Text> = [tab.screen(), first_story(tab)]
  tab.click("Open the October portrait")
  words.push(text_of(tab, ".remark"))
  tab.click("Close")
  visit_cat(tab, "No. 1 Mochi")
  words.push(first_story(tab, prefix: "visit-"))
  open_hers(tab, "October")
  words + [text_of(tab, ".remark")]
}

test "a room, a kitten and a family that were saved before there were names open as they were" {
  set_time_limit(120s)
  tab = open_with([lived(31), lived(32, seed: 8, number: 2)])
  words = every_word(tab)
  for key in ["winter", "family/1"] {
    saved = (tab.stored(:local, key) else panic("it was stored")).replace(`,"bed_name":null`, "")
    expect not saved.contains("bed_name")
    tab.store(:local, key, saved)
  }

  pieces = [
    `[0,{"kind":"sill","place":{"x":700,"depth":0},"setting":"low"}]`,
    `[1,{"kind":"radiator","place":{"x":190,"depth":0},"setting":"low"}]`,
    `[2,{"kind":"cushion","place":{"x":690,"depth":170},"setting":"low"}]`,
    `[3,{"kind":"basket","place":{"x":340,"depth":240},"setting":"low"}]`,
  ]
  tab.store(:local, "home", `{"room":{"pieces":[` + pieces.join(",") + "]}}")
  tab.reload()
  expect every_word(tab) == words and tab.count(css(".tag")) == 0
  expect not words.any(text => text.contains(" was her bed ") or text.ends_with(")."))

  // This is the saved room, and not the furnished one that takes a damaged room's place.
  tab.store(:local, "home", `{"room":{"pieces":[` + pieces[2] + "]}}")
  tab.reload()
  expect text_of(tab, ".rating .bed") == "Bare floor | Cushion"
}

test "what was saved before there were arrivals opens as it was, half names and all" {
  set_time_limit(120s)
  var home = Home { room: Room.furnished(), sweater: Pattern.fish.sweater() }
  var mochi = Winter(3), tofu = Winter(8, papers: Papers { number: 2 })
  _ = home.room.add(Piece { kind: :cushion, place: Place { x: 480, depth: 120 } })
  for day in 0..31 {
    home.room.rename(2, Name.of("Velvet".first_chars(day / 4 + 1)))
    mochi.pass_day(home)
    tofu.pass_day(home)
  }

  tab = open_with([mochi, tofu])
  tab.store(:local, "home", json.encode(home))
  words = every_word(tab)
  for key in ["winter", "family/1"] {
    parts =
      (tab.stored(:local, key) else panic("it was stored")).split_text(`,"other_beds":`).list()
    saved = parts[0] + parts[1..].map(part => part.cut(']').1 else panic("it's a list")).join("")
    expect parts.size == 32
    tab.store(:local, key, saved)
  }

  tab.reload()
  expect every_word(tab) == words and tab.value("Her name") == "Tofu"
  expect words[0].contains("Change her sweater") and words[2].contains("Velv was her bed on 1 day.")
  expect saved_in(tab).coat == tofu.coat
}
