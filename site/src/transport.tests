import test_tabs { BrowserTab, becomes_true }
import ./page_steps { length_mm, open_blank_sheet, status, use_tool }

with test_tabs

const with_advice = "Fully grown. Narrower folds would fit into tighter places."
const without_advice = "Fully grown. Every stretch is crowded or fixed."

fn final_status(tab: BrowserTab) -> Text {
  tab.set_frame_rate(10)
  expect becomes_true(2m, () => tab.is_disabled("Grow"))
  status(tab)
}

test "a line that's stuck in a narrow parcel says to narrow the folds, and that frees it" {
  set_time_limit(120s)
  tab = open_blank_sheet()
  tab.type("Fold width", "1000")
  use_tool(tab, "Box", [(10.0, 95.0), (190.0, 105.0)])
  use_tool(tab, "Line", [(95.0, 100.0), (105.0, 100.0)])
  tab.click("Grow")
  expect final_status(tab) == with_advice and tab.value("Fold width") == "1000"
  tab.type("Fold width", "360")
  expect final_status(tab) == without_advice and length_mm(tab) > 400.0
}

test "narrower folds are advised just when there are some, and a point is free to use them" {
  set_time_limit(120s)
  (width, fixed_to) = (each("360", "400"), each(0.0, 30.0, 60.0))
  tab = open_blank_sheet()
  tab.type("Fold width", width)
  use_tool(tab, "Box", [(20.0, 20.0), (60.0, 28.0)])
  use_tool(tab, "Line", [(24.0, 24.0), (34.0, 24.0)])
  use_tool(tab, "Line", [(38.0, 24.0), (56.0, 24.0)])

  // The brush reaches neither line, or all of the first and a little of the second, or all of both.
  use_tool(tab, "Fix", [(1.0, 24.0), (1.0 + fixed_to, 24.0)])
  tab.click("Grow")
  can_help = width != "360" and fixed_to < 60.0
  expect final_status(tab) == if can_help { with_advice } else { without_advice }
}
