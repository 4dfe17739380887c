import test_tabs { BrowserTab, open_blank_tab, role, wait }
import ../helpers { live_days, name_piece, open_after, raise_another, saved_after, text_of }

with test_tabs

// Who's there: the present kitten's papers, name and date, her sweater's button, and the family.
fn household(tab: BrowserTab) -> List<Text> {
  [
    text_of(tab, ".papers").cut(',').0,
    tab.value("Her name"),
    text_of(tab, ".date"),
    text_of(tab, "[aria-label=Furniture] .row:first-child .end"),
    text_of(tab, ".member"),
  ]
}

const tofu: List<Text> = ["No. 2", "Tofu", "October 1", "Knit her a sweater", "No. 1 Mochi 2 days"]

fn open_dressed(days: Int) -> BrowserTab {
  tab = open_after(days, frame_rate: 1)
  tab.click("Knit her a sweater")
  tab.click("Put it on her")
  tab
}

// A window hears of another's saves a moment late, so it may save a day of a kitten who has left.
test "a day that ends in another window just after a yes doesn't undo it" {
  set_time_limit(120s)
  tab = open_dressed(2)
  raise_another(tab, "Tofu", littermate: each(none, some("No. 1 Mochi")))
  tab.store(:local, "winter", saved_after(3))
  wait(500ms)
  for _ in 0..2 {
    expect household(tab) == tofu
    tab.reload()
  }
}

fn stored_in(tab: BrowserTab) -> Map<Text, Text> {
  Map.of(tab.stored_keys(:local), key => (key, tab.stored(:local, key) else ""))
}

// The keys that differ from `before`, with what they hold now.
fn saves_since(before: Map<Text, Text>, tab: BrowserTab) -> List<(Text, Text)> {
  stored_in(tab).map((key, text) => (key, text)).filter(((key, text)) => before.get(key) != text)
}

// What a window saves for these steps, if it starts as `tab` is now and hears nothing more from it.
fn unheard_saves(tab: BrowserTab, steps: fn(BrowserTab)) -> List<(Text, Text)> {
  (before, other) = (stored_in(tab), open_blank_tab(browser: "unheard"))
  other.set_frame_rate(1)
  for key, text in before { other.store(:local, key, text) }
  other.visit("/")
  steps(other)
  saves = saves_since(before, other)
  other.close()
  saves
}

// All the ways to save something about the kitten or her home, short of raising another.
type Deed = live_a_day | rename_her | move_a_piece | name_a_piece | change_her_sweater

fn Deed.do_in(self, tab: BrowserTab) {
  match self {
    :live_a_day => live_days(tab, 1)
    :rename_her => tab.type("Her name", "Pilchard")
    :move_a_piece => tab.press_in(role(:button, "Cushion"), "left")
    :name_a_piece => name_piece(tab, "Cushion", "Velvet")
    :change_her_sweater => for label in ["Change her sweater", "Fish", "Put it on her"] {
      tab.click(label)
    }
  }
}

test "a yes holds whole, whatever a window that hasn't heard of it saves" {
  set_time_limit(180s)
  (tab, deed) = (open_dressed(2), each(Deed.all))
  late = unheard_saves(tab, other => deed.do_in(other))
  expect not late.is_empty()
  raise_another(tab, "Tofu")
  for (key, text) in late { tab.store(:local, key, text) }
  wait(500ms)
  expect household(tab) == tofu
  tab.reload()
  expect household(tab) == tofu
}

test "of two yeses at once, one holds whole, and the window of the other says why" {
  set_time_limit(180s)
  tab = open_dressed(2)
  late = unheard_saves(tab, other => raise_another(other, "Bean", littermate: "No. 1 Mochi"))
  raise_another(tab, "Tofu")
  for (key, text) in each(late, late.reversed()) {
    tab.store(:local, key, text)
    wait(500ms)
    is_bean = text_of(tab, ".papers") == "No. 2, who shares the winter of No. 1 Mochi"
    expect household(tab) == if is_bean { ["No. 2", "Bean"] + tofu[2..] } else { tofu }
    expect tab.is_visible("Another tab raised a kitten at the same moment, so Tofu hasn't come.")
      == is_bean
  }

  tab.reload()
  expect tab.value("Her name") == "Bean"
}

test "whichever one of a yes's saves is lost, it holds whole or not at all" {
  set_time_limit(180s)
  tab = open_dressed(2)
  (before, mochi) = (stored_in(tab), household(tab))
  raise_another(tab, "Tofu")
  for (key, text) in saves_since(before, tab) {
    // Nothing else is saved unless her copy is, as `hand_over` claims.
    if key == "family/1" { continue }
    tab.store(:local, key, before.get(key), is_heard: false)
    tab.reload()
    expect household(tab) == tofu or household(tab) == mochi
    tab.store(:local, key, text, is_heard: false)
  }
}

test "a late day of the last kitten's takes nothing from a newcomer who has grown and been dressed" {
  set_time_limit(120s)
  tab = open_dressed(2)
  raise_another(tab, "Tofu")
  tab.type("Her name", "Miso")
  tab.click("Knit her a sweater")
  tab.click("Put it on her")
  live_days(tab, 1)
  tab.store(:local, "winter", saved_after(3))
  wait(500ms)
  tab.reload()
  expect household(tab) == ["No. 2", "Miso", "October 2", "Change her sweater", tofu[4]]
}

test "a tab that has missed a yes does nothing to the newcomer that was meant for the last kitten" {
  set_time_limit(180s)
  tab = open_dressed(2)
  for (key, text) in unheard_saves(tab, other => raise_another(other, "Tofu")) {
    tab.store(:local, key, text, is_heard: false)
  }

  match each(Deed.live_a_day, Deed.rename_her, Deed.change_her_sweater) {
    :live_a_day => {
      tab.click("Go on")
      wait(3500ms)
    }
    :rename_her => tab.press_in("Her name", "x")
    deed => deed.do_in(tab)
  }

  expect household(tab) == tofu
}
