import test_tabs { css, wait }
import ./page_steps { grow_until_full, open_small_parcel, tally }

with test_tabs

test "Undo brings back a finished picture that a new fold width has reshaped" {
  tab = open_small_parcel()
  grow_until_full(tab)
  finished = tally(tab)
  tab.type("Fold width", "400")
  wait(3s)
  expect tally(tab) != finished
  tab.click("Undo")
  expect tally(tab) == finished and tab.texts(css("#fold-width")) == ["4.8 mm"]
}

test "holding G down is one press, and doesn't use up the steps of Undo" {
  tab = open_small_parcel()
  tab.key_down("g")
  for _ in 0..4 { tab.key_repeat("g") }
  tab.key_up("g")
  tab.click("Undo")
  tab.click("Undo")
  expect tally(tab) == "0 mm in 0 lines"
}
