import test_tabs { BrowserTab, becomes_true, css, wait }
import ../helpers {
  hurry_to_portrait, name_piece, open_after, open_hers, open_page, open_sample_winter,
  raise_another, take_away, text_of, visit_cat,
}
import ../canvases { flank_in_print, tail_in_thumbnail }

with test_tabs

test "a month beside Marmalade gives a portrait that shows and tells of her pale side" {
  set_time_limit(120s)
  tab = open_page()
  expect tab.texts(css(".waiting small")).first() == "in 31 days"
  take_away(tab, ["Cushion", "Radiator", "Windowsill"])
  tab.click("Hurry this month")
  var naps = Map<Text, Text>()
  while text_of(tab, ".date") != "November 1" {
    naps[text_of(tab, ".date")] = text_of(tab, "#nap")
    wait(150ms)
  }

  snuggles = naps.count((_, nap) => nap.ends_with("beside Marmalade"))
  expect naps.size == 31 and text_of(tab, "#portrait-title") == "The October portrait"
  expect text_of(tab, ".habit > span:first-child") == "Marmalade's basket | Bare floor"
  expect text_of(tab, ".habit .number")
    == "{snuggles} days | {(31 - snuggles).with_noun("day", "days")}"
  expect flank_in_print(tab, 1460.0).b > flank_in_print(tab, 340.0).b + 40

  // The sentence and the table agree, and in her first month all of her shade is new.
  tab.click("Region by region")
  ["Left flank", left, left_change] =
    tab.texts(css("tr:nth-child(9) td")) else panic("no left flank")
  ["Right flank", right, _] = tab.texts(css("tr:nth-child(10) td")) else panic("no right flank")
  expect "{left_change}%" == "+{left}"
  expect tab.texts(css(".remark")) == [
    "Her left flank is the paler, at {left} dark against {right} on her right.",
    "Marmalade kept her left side warm on {snuggles} days.",
  ]

  tab.click("Close")
  expect tab.texts(css(".caption")) == ["Pale all over", "Most often beside Marmalade"]
}

test "an old portrait stays as it was while her coat goes on changing" {
  set_time_limit(120s)
  tab = open_page()
  hurry_to_portrait(tab)
  october = (flank_in_print(tab, 340.0), text_of(tab, ".remark"), text_of(tab, ".habit"))
  expect tab.is_disabled("Later portrait")
  tab.click("Close")
  take_away(tab, ["Cushion", "Radiator", "Marmalade's basket"])
  hurry_to_portrait(tab)
  expect flank_in_print(tab, 340.0) != october.0
  tab.click("Earlier portrait")
  expect (flank_in_print(tab, 340.0), text_of(tab, ".remark"), text_of(tab, ".habit")) == october
  tab.click("Earlier portrait")
  expect flank_in_print(tab, 340.0).b > 215 and tab.is_disabled("Earlier portrait")
}

test "a portrait can be saved as a picture" {
  tab = open_page()
  tab.click("Open the Arrival portrait")
  tab.click("Save")
  expect becomes_true(5s, () => not tab.downloads().is_empty())
  [picture] = tab.downloads() else panic("there should be one file")
  expect picture.name == "Mochi - Arrival.png" and picture.body[1..4] == "PNG".bytes
}

test "at the usual pace, a new portrait is offered without stopping the days" {
  set_time_limit(120s)
  tab = open_page()
  tab.click("Hurry this month")
  wait(5900ms)
  tab.click("Pause")
  tab.click("Go on")
  wait(10s)
  expect text_of(tab, ".date") == "November 2"
  tab.click("Look")
  expect text_of(tab, "#portrait-title") == "The October portrait"
}

test "each snapshot shows the coat of its own day, even after a reload" {
  set_time_limit(120s)
  tab = open_page(frame_rate: 1)
  hurry_to_portrait(tab)
  tab.reload()
  tails = [1, 2].map(position => tail_in_thumbnail(tab, "li:nth-child({position}) .snapshot"))
  expect tails[0].r > 200 and tails[1].r < 160
  expect tails[1].r > tails[1].b
}

test "on a phone a portrait has large pictures and readable words, and saves as it does elsewhere" {
  set_time_limit(120s)
  tab = open_after(31, frame_rate: 1)
  tab.click("Open the October portrait")
  tab.click("Save")
  tab.resize(390, 800)
  expect becomes_true(5s, () => tab.count(css("#print")) == 0)
  expect text_of(tab, "figcaption") == "her right side | her left side | from the front"
  expect tab.bounding_boxes(css("figcaption")).all(box => box.height >= 18.0)
  expect tab.bounding_boxes(css("figure canvas")).all(box => box.width >= 300.0)
  october = tab.color_at(css(".seen-right canvas"), 150.0, 140.0)
  tab.click("Save")
  expect becomes_true(5s, () => tab.downloads().size == 2)
  expect tab.downloads()[0].body == tab.downloads()[1].body
  tab.click("Earlier portrait")
  expect tab.color_at(css(".seen-right canvas"), 150.0, 140.0).b > october.b + 20
}

// The days that "Where she slept" gives a kind of bed.
fn days_on(tab: BrowserTab, kind: Str) -> Int {
  row = tab.texts(css(".habit > span:first-child")).find(kind) else panic("she never slept there")
  tab.texts(css(".habit .number"))[row].cut(' ').0.to_int() else panic("no number")
}

fn bed_remarks(tab: BrowserTab) -> List<Text> {
  tab.texts(css(".remark")).filter(remark => remark.contains(" was her bed "))
}

test "a portrait ends with her named beds, and no later name changes it, here or in the family" {
  set_time_limit(120s)
  tab = open_after(0, frame_rate: 1)
  name_piece(tab, "Cushion", "Velvet")
  name_piece(tab, "Marmalade's basket", "Ginger")
  hurry_to_portrait(tab)
  (velvet, ginger) = (days_on(tab, "Cushion"), days_on(tab, "Marmalade's basket"))
  october = tab.texts(css(".remark"))
  expect ginger > velvet > 1
  expect october[2..]
    == ["Ginger was her bed on {ginger} days.", "Velvet was her bed on {velvet} days."]
  tab.click("Close")
  expect tab.texts(css(".caption"))[1] == "Most often beside Marmalade"

  name_piece(tab, "Velvet", "Moss")
  name_piece(tab, "Radiator", "Toast")
  take_away(tab, ["Ginger"])
  tab.click("Open the October portrait")
  expect tab.texts(css(".remark")) == october
  tab.click("Close")
  raise_another(tab, "Tofu")
  name_piece(tab, "Moss", "Tofu's")
  visit_cat(tab, "No. 1 Mochi")
  open_hers(tab, "October")
  expect tab.texts(css(".remark")) == october
}

test "pieces with one name get one remark, which fits a phone, and a bed that she didn't use gets none" {
  set_time_limit(120s)
  tab = open_after(0, frame_rate: 1)
  tab.resize(390, 800)
  name = each(Text("Perch"), "W".repeat(20))
  name_piece(tab, "Radiator", name)
  name_piece(tab, "Windowsill", name)
  name_piece(tab, "Cushion", "Velvet")
  take_away(tab, ["Velvet"])
  hurry_to_portrait(tab)
  days = days_on(tab, "Radiator") + days_on(tab, "Windowsill")
  expect bed_remarks(tab) == ["{name} was her bed on {days} days."]
  expect not tab.overflows_horizontally(css("html, dialog, .remark"))
}

test "an October with only Marmalade's basket has 26 days in it, and a paler left flank" {
  set_time_limit(120s)
  tab = open_sample_winter()
  take_away(tab, ["Windowsill", "Radiator", "Cushion"])
  hurry_to_portrait(tab)
  expect text_of(tab, ".habits li") == "Marmalade's basket 26 days | Bare floor 5 days"
  expect tab.texts(css(".remark")) == [
    "Her left flank is the paler, at 7% dark against 20% on her right.",
    "Marmalade kept her left side warm on 26 days.",
  ]
}
