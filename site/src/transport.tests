import test_tabs { BrowserTab, becomes_true }
import ./page_steps { length_mm, open_blank_sheet, status, use_tool }

with test_tabs

const with_advice = "Fully grown. Narrower folds would fit into tighter places."
const without_advice = "Fully grown. Every stretch is crowded or fixed."

fn final_status(tab: BrowserTab) -> Text {
  tab.set_frame_rate(10)
  expect becomes_true(2m, () => tab.is_disabled("Grow"))
  status(tab)
}

test "a line that's stuck in a narrow parcel says to narrow the folds, and that frees it" {
  set_time_limit(120s)
  tab = open_blank_sheet()
  tab.type("Fold width", "1000")
  use_tool(tab, "Box", [(10.0, 95.0), (190.0, 105.0)])
  use_tool(tab, "Line", [(95.0, 100.0), (105.0, 100.0)])
  tab.click("Grow")
  expect final_status(tab) == with_advice and tab.value("Fold width") == "1000"
  tab.type("Fold width", "360")
  expect final_status(tab) == without_advice and length_mm(tab) > 400.0
}
