import test_tabs { TestColor, wait }
import ./inks { Ink }
import ./look { Stacking }
import ./page_steps { color_at, open_blank_sheet, use_tool }

with test_tabs

test "a wall inside a ring can be seen" {
  tab = open_blank_sheet()
  use_tool(tab, "Ring", [(100.0, 100.0), (160.0, 100.0)])
  use_tool(tab, "Box", [(80.0, 80.0), (120.0, 120.0)])
  expect color_at(tab, 80.0, 100.0) != color_at(tab, 70.0, 100.0)
}

test "a ring that's drawn on another's terraces can be seen" {
  tab = open_blank_sheet()
  use_tool(tab, "Ring", [(100.0, 100.0), (160.0, 100.0)])
  tab.click("Terraces")
  tab.click("Grow")
  wait(100ms)
  tab.click("Pause")
  use_tool(tab, "Ring", [(100.0, 100.0), (120.0, 100.0)])
  expect color_at(tab, 80.0, 100.0) != color_at(tab, 70.0, 100.0)
}

fn contrast(a: TestColor, b: TestColor) -> Int {
  (a.r - b.r).abs() + (a.g - b.g).abs() + (a.b - b.b).abs()
}

// Each shape has an edge at x = 80 mm, which is about a pixel wide.
test "every kind of shape shows on a ring and its layers, in every look" {
  set_time_limit(120s)
  (stacking, (tool, path)) = (
    each(Stacking.all),
    each(
      ("Box", [(80.0, 80.0), (120.0, 120.0)]),
      ("Line", [(80.0, 80.0), (80.0, 120.0)]),
      ("Ring", [(100.0, 100.0), (120.0, 100.0)]),
    ),
  )
  tab = open_blank_sheet()
  tab.set_frame_rate(10)
  use_tool(tab, "Ring", [(100.0, 100.0), (160.0, 100.0)])
  tab.click(stacking.label)
  tab.click("Grow")
  wait(300ms)
  tab.click("Pause")
  use_tool(tab, tool, path)
  for ink in Ink.all {
    tab.click("{ink.label} colors")
    ground = color_at(tab, 70.0, 100.0)
    expect [80.0, 79.7, 79.4, 79.1].any(x => contrast(color_at(tab, x, 100.0), ground) >= 50)
  }
}
