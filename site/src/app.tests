import test_tabs { open_tab, wait }
import ./page_steps { length_mm, status, tally }

with test_tabs

test "the page opens on a line that's growing, and Pause holds it" {
  tab = open_tab("/")
  opening = length_mm(tab)
  expect opening > 300.0 and tally(tab).ends_with("in 1 line")
  wait(500ms)
  tab.click("Pause")
  grown = length_mm(tab)
  wait(1s)
  expect grown > opening and length_mm(tab) == grown
  expect status(tab) == "Press Grow to let it grow."
  tab.click("Grow")
  wait(500ms)
  expect length_mm(tab) > grown
}
