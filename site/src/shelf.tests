import test_tabs { open_tab, wait }
import ./page_steps { open_small_parcel, tally, use_tool }

with test_tabs

test "choosing colors in an old tab doesn't wipe out what was drawn in a newer one" {
  first = open_small_parcel()
  wait(2s)
  second = open_tab("/")
  use_tool(second, "Line", [(100.0, 100.0), (130.0, 100.0)])
  second.close()
  wait(1s)
  first.click("Ember colors")
  first.reload()
  expect tally(first) == "50 mm in 2 lines"
}
