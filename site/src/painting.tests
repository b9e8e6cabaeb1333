import test_tabs { wait }
import ./page_steps { color_at, open_blank_sheet, use_tool }

with test_tabs

test "a wall inside a ring can be seen" {
  tab = open_blank_sheet()
  use_tool(tab, "Ring", [(100.0, 100.0), (160.0, 100.0)])
  use_tool(tab, "Box", [(80.0, 80.0), (120.0, 120.0)])
  expect color_at(tab, 80.0, 100.0) != color_at(tab, 70.0, 100.0)
}

test "a ring that's drawn on another's terraces can be seen" {
  tab = open_blank_sheet()
  use_tool(tab, "Ring", [(100.0, 100.0), (160.0, 100.0)])
  tab.click("Terraces")
  tab.click("Grow")
  wait(100ms)
  tab.click("Pause")
  use_tool(tab, "Ring", [(100.0, 100.0), (120.0, 100.0)])
  expect color_at(tab, 80.0, 100.0) != color_at(tab, 70.0, 100.0)
}
