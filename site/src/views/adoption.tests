import test_tabs { BrowserTab, wait }
import ../helpers { open_after, raise_another, saved_after, text_of }

with test_tabs

// Who's there: the present kitten's papers, name and date, her sweater's button, and the family.
fn household(tab: BrowserTab) -> List<Text> {
  [
    text_of(tab, ".papers").cut(',').0,
    tab.value("Her name"),
    text_of(tab, ".date"),
    text_of(tab, "[aria-label=Furniture] .row:first-child .end"),
    text_of(tab, ".member"),
  ]
}

fn open_dressed(days: Int) -> BrowserTab {
  tab = open_after(days, frame_rate: 1)
  tab.click("Knit her a sweater")
  tab.click("Put it on her")
  tab
}

// A window hears of another's saves a moment late, so it may save a day of a kitten who has left.
test "a day that ends in another window just after a yes doesn't undo it" {
  set_time_limit(120s)
  tab = open_dressed(2)
  raise_another(tab, "Tofu", littermate: each(none, some("No. 1 Mochi")))
  tab.store(:local, "winter", saved_after(3))
  wait(500ms)
  for _ in 0..2 {
    expect household(tab)
      == ["No. 2", "Tofu", "October 1", "Knit her a sweater", "No. 1 Mochi 2 days"]
    tab.reload()
  }
}
