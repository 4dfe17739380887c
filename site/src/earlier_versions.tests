// What earlier versions of the page saved still opens, and their tabs can stay open beside this
// one.
import codec
import json { Json }
import sha256 { sha256 }
import test_tabs { BrowserTab, css, open_blank_tab, wait }
import ./helpers {
  family_in, hurry, live_days, name_piece, open_hers, open_page, open_sample_winter, open_with,
  put_on_sweater, raise_another, saved_after, saved_in, stored_cat, stored_in, text_of, visit_cat,
}
import ./rules/beds { Bedding, Pose }
import ./rules/coat { Hair }
import ./rules/papers { CatId, Papers }
import ./rules/record { Record }
import ./rules/pieces { Piece, Place }
import ./rules/piece_names { Name }
import ./rules/room { Room }
import ./rules/samples { lived }
import ./rules/skin { patch_count }
import ./rules/sweater { Pattern, Sweater }
import ./rules/winter { DiaryEntry, Home, Winter }
import ./views/knitting { holes }
import ./views/patch { first_story }
import ./canvases { flank_in_print }

with test_tabs

// A record doesn't say which patch grew each hair. So if the patches took their turns in another
// order, every round trip would still work, but kittens who are already saved would be scrambled.
test "a kitten that an earlier version saved has each hair on the patch that grew it" {
  bed = `{"piece":3,"bedding":"basket","place":{"x":340,"depth":240},"setting":"low"}`
  entry = `{"nap":{"bed":` + bed + `,"pose":"snuggle"},"wore_sweater":true}`
  sizes = [542, 542, 542, 542, 542, 541, 541, 541, 541, 542]
  diary = sizes.map(_ => entry).join(",")
  hairs = json.encode(sizes.map(size => List.filled_by(size, position => position)))
  text = `{"seed":77,"diary":[` + diary + `],"hairs":` + hairs + "}"
  winter = json.decode<Record>(text).winter()

  DiaryEntry { nap, wore_sweater, bed_name, other_beds: _ } = winter.diary[9]
  expect (winter.seed, nap.bed.bedding, nap.pose) == (77, Bedding.basket, Pose.snuggle)
  expect wore_sweater and bed_name is none
  newest = winter.coat.histories.map(history => history[4])
  for (patch, day, warmth) in [(0, 5, 0), (9, 6, 0), (10, 7, 1), (2700, 4, 270), (5415, 9, 541)] {
    expect newest[patch] == Hair { warmth, grown_on: day }
  }

  // This sum changes if any patch moves to another day.
  expect List.filled_by(patch_count, patch => (patch + 1) * (newest[patch].grown_on else 0)).sum()
    == 65_968_764
}

// The home as it was saved before it had a `since`.
data EarlierHome { room: Room, sweater: Sweater? }
EarlierHome is Json

test "a sweater that was drawn by hand can be had back, however it comes off her" {
  set_time_limit(120s)
  tab = open_page(frame_rate: 1)

  // An earlier version saved only the sweater that she had on.
  var drawn = Pattern.plain.sweater()
  drawn.is_open[13] = true
  tab.store(:local, "home", json.encode(EarlierHome { room: Room(), sweater: drawn }))
  tab.click("Start the winter")
  wait(3500ms)
  steps: List<Text> = each(
    ["Change her sweater", "Take hers off"],
    ["Change her sweater", "Fish", "Take hers off"],
    ["Change her sweater", "Stripes", "Put it on her"],
    ["Raise another kitten", "Raise her"],
  )
  for step in steps { tab.click(step) }
  tab.reload()
  tab.click(css("[aria-label=Furniture] .row:first-child .end"))
  if holes(tab) != 1 { tab.click("Your own") }
  expect holes(tab) == 1 and tab.attribute("Hole in row 2, column 3", "aria-pressed") == "true"
}

// What the page saved before cats had numbers.
fn without_papers(saved: Str) -> Text {
  (_, some(rest)) = saved.cut_text(`"seed":`) else panic("every record has a seed")
  `{"seed":` + rest
}

test "a kitten who was saved before there were numbers is No. 1, and goes on growing" {
  set_time_limit(120s)
  tab = open_page(frame_rate: 1)
  tab.store(:local, "latest_number", none)
  tab.store(:local, "winter", without_papers(saved_after(2)))
  tab.reload()
  expect text_of(tab, ".papers") == "No. 1"
  tab.click("Go on")
  wait(3500ms)
  expect tab.stored(:local, "winter") == saved_after(3)
}

test "a kitten keeps her number when a tab with the earlier version saves her day" {
  set_time_limit(120s)
  tab = open_page(frame_rate: 1)
  tab.store(:local, "latest_number", "4")
  tab.store(:local, "winter", without_papers(saved_after(2)))
  tab.click("Go on")
  wait(3500ms)
  expect text_of(tab, ".papers") == "No. 4" and saved_in(tab).id() == CatId { number: 4, seed: 3 }
}

test "a kitten of 100 days from before there was a family opens as No. 1, and can join it" {
  set_time_limit(120s)
  tab = open_blank_tab()
  tab.set_frame_rate(1)
  tab.store(:local, "winter", without_papers(saved_after(100)))
  tab.visit("/")
  expect text_of(tab, ".papers") == "No. 1" and text_of(tab, ".date") == "January 9"
  expect family_in(tab) == []
  raise_another(tab, "Tofu")
  tab.reload()
  expect family_in(tab) == ["No. 1 Mochi 100 days"] and text_of(tab, ".papers") == "No. 2"
  expect stored_cat(tab, 1)?.winter == lived(100)
}

// Today's words, a hair's story and October's remarks, for the present kitten and for No. 1.
fn every_word(tab: BrowserTab) -> List<Text> {
  var words: List<Text> = [tab.screen(), first_story(tab)]
  tab.click("Open the October portrait")
  words.push(text_of(tab, ".remark"))
  tab.click("Close")
  visit_cat(tab, "No. 1 Mochi")
  words.push(first_story(tab, prefix: "visit-"))
  open_hers(tab, "October")
  words + [text_of(tab, ".remark")]
}

test "a room, a kitten and a family that were saved before there were names open as they were" {
  set_time_limit(120s)
  tab = open_with([lived(31), lived(32, seed: 8, number: 2)])
  words = every_word(tab)
  for key in ["winter", "family/1"] {
    saved = (tab.stored(:local, key) else panic("it was stored")).replace(`,"bed_name":null`, "")
    expect not saved.contains("bed_name")
    tab.store(:local, key, saved)
  }

  pieces = [
    `[0,{"kind":"sill","place":{"x":700,"depth":0},"setting":"low"}]`,
    `[1,{"kind":"radiator","place":{"x":190,"depth":0},"setting":"low"}]`,
    `[2,{"kind":"cushion","place":{"x":690,"depth":170},"setting":"low"}]`,
    `[3,{"kind":"basket","place":{"x":340,"depth":240},"setting":"low"}]`,
  ]
  tab.store(:local, "home", `{"room":{"pieces":[` + pieces.join(",") + "]}}")
  tab.reload()
  expect every_word(tab) == words and tab.count(css(".tag")) == 0
  expect not words.any(text => text.contains(" was her bed ") or text.ends_with(")."))

  // This is the saved room, and not the furnished one that takes a damaged room's place.
  tab.store(:local, "home", `{"room":{"pieces":[` + pieces[2] + "]}}")
  tab.reload()
  expect text_of(tab, ".rating .bed") == "Bare floor | Cushion"
}

test "what was saved before a yes was one write opens as it was, half names and all" {
  set_time_limit(120s)
  var home = Home { room: Room.furnished(), sweater: Pattern.fish.sweater() }
  var mochi = Winter(3), tofu = Winter(8, papers: Papers { number: 2 })
  _ = home.room.add(Piece { kind: :cushion, place: Place { x: 480, depth: 120 } })
  for day in 0..31 {
    home.room.rename(2, Name.of("Velvet".first_chars(day / 4 + 1)))
    mochi.pass_day(home)
    tofu.pass_day(home)
  }

  tab = open_with([mochi, tofu])
  tab.store(:local, "home", json.encode(EarlierHome { room: home.room, sweater: home.sweater }))
  words = every_word(tab)
  for key in ["winter", "family/1"] {
    parts =
      (tab.stored(:local, key) else panic("it was stored")).split_text(`,"other_beds":`).list()
    saved = parts[0] + parts[1..].map(part => part.cut(']').1 else panic("it's a list")).join("")
    expect parts.size == 32
    tab.store(:local, key, saved)
  }

  tab.reload()
  expect every_word(tab) == words and tab.value("Her name") == "Tofu"
  expect words[0].contains("Change her sweater") and words[2].contains("Velv was her bed on 1 day.")
  expect saved_in(tab).coat == tofu.coat
}

// Each key with its text, or with the start of that text's hash if it's long.
fn saves_in(tab: BrowserTab) -> List<Text> {
  stored_in(tab)
    .map((key, text) => "{key} {if text.size < 40 { text } else { codec.hex(sha256(text)[..8]) }}")
    .sorted()
}

// The version of January 2027 saved these very texts. So what it saved is what's opened here, and a
// tab that still runs it can read what this one saves.
test "the same steps save the same texts under the same keys, which open as they did" {
  set_time_limit(120s)
  tab = open_sample_winter()
  name_piece(tab, "Cushion", "Velvet")
  for label in ["Add Cushion", "Add Cushion", "Add Radiator", "High"] { tab.click(label) }
  put_on_sweater(tab)
  hurry(tab)
  raise_another(tab, "Tofu", littermate: "No. 1 Mochi")
  expect saves_in(tab) == [
    "arrival 01aa723a894d175c",
    "family/1 5e21b50edf041764",
    "home c78efc475884bb08",
    "knitting e75301c6df394c14",
    "latest_number 2",
    `name "Tofu"`,
    "winter 5f88a8e4b14ca415",
  ]

  tab.type("Her name", "Miso")
  for label in ["Knit her a sweater", "Hole in row 1, column 1", "Put it on her"] {
    tab.click(label)
  }

  live_days(tab, 2)
  expect saves_in(tab) == [
    "arrival 01aa723a894d175c",
    "family/1 5e21b50edf041764",
    "home 7cc9209f8b642bd9",
    "knitting 85a883c3d01b4d9f",
    "latest_number 2",
    `name {"name":"Miso","since":2}`,
    "winter 1d1a7a33d17f92a1",
  ]

  tab.reload()
  expect tab.texts(css("#album-title, .date, #nap, .chosen, .member")) == [
    "October 3",
    "Miso is belly up on the cushion (Velvet)",
    "Velvet 96 + 0 = 96",
    "Miso's first winter",
    "No. 1 Mochi 31 days",
  ]
  tab.click("Change her sweater")
  expect holes(tab) == 47
  tab.click("Close")
  visit_cat(tab, "No. 1 Mochi")
  open_hers(tab, "October")
  expect tab.texts(css(".remark")) == [
    "Her right flank is the paler, at 9% dark against 13% on her left.",
    "She wore her sweater on 31 days.",
    "Velvet was her bed on 8 days.",
  ]
  expect (flank_in_print(tab, 340.0).b - 190).abs() <= 3
  expect (flank_in_print(tab, 1460.0).b - 152).abs() <= 3
}
