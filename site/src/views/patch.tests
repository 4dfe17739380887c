import test_tabs { BrowserTab, css, role }
import ../helpers {
  live_days, name_piece, open_page, put_on_sweater, raise_another, take_away, text_of, visit_cat,
}

with test_tabs

// The story of the ringed patch's first new hair, from the words "while she was".
pub fn first_story(tab: BrowserTab, prefix: Str = "") -> Text {
  tab.click(css("{if prefix.is_empty() { "" } else { ".visit " }}.hair:nth-of-type(5)"))
  text_of(tab, "#{prefix}hair").cut_text("while she was ").1 else panic("she was born with it")
}

test "a hair's story keeps the name that her bed had that day, whatever becomes of the bed" {
  set_time_limit(120s)
  tab = open_page(frame_rate: 1)
  take_away(tab, ["Radiator", "Windowsill", "Marmalade's basket"])
  name_piece(tab, "Cushion", "Velvet")
  is_dressed = each(false, true)
  if is_dressed { put_on_sweater(tab) }

  live_days(tab, 10)
  story = first_story(tab)
  expect story.ends_with(
    if is_dressed {
      "on the cushion (Velvet), with her sweater on."
    } else {
      "on the cushion (Velvet)."
    }
  )

  tab.type("Its name", "Moss")
  expect first_story(tab) == story

  // The new cushion has the id of the one that's gone.
  take_away(tab, ["Moss"])
  for _ in 0..3 { tab.click("Add Cushion") }
  tab.type("Its name", "Impostor")
  expect first_story(tab) == story

  raise_another(tab, "Tofu")
  name_piece(tab, "Impostor", "Tofu's")
  tab.reload()
  visit_cat(tab, "No. 1 Mochi")
  expect first_story(tab, prefix: "visit-") == story
}

test "a hair that grew in an unnamed bed has no brackets, even if the bed has a number" {
  set_time_limit(120s)
  tab = open_page(frame_rate: 1)
  take_away(tab, ["Cushion", "Windowsill", "Marmalade's basket"])
  tab.click("Add Radiator")
  live_days(tab, 10)
  expect first_story(tab).ends_with("on the radiator.")
  expect text_of(tab, "#nap").ends_with("on the radiator")
    and tab.is_visible(role(:button, "Radiator 2"))
}
