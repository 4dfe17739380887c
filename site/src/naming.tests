import test_tabs
import ./helpers { open_page }

with test_tabs

test "a kitten with no name is still spoken of" {
  tab = open_page()
  tab.type("Her name", "  ")
  expect tab.is_visible("The kitten's first winter")
}
