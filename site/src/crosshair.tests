import test_tabs { BrowserTab }
import ./page_steps { open_blank_sheet, tally }

with test_tabs

fn press_all(tab: BrowserTab, keys: Str) {
  for key in keys.words() { tab.press(key) }
}

test "a box and a line can be drawn with only the keyboard" {
  tab = open_blank_sheet()
  press_all(tab, "tab space shift+right shift+right shift+down shift+down space")
  press_all(tab, "shift+up left enter shift+left left enter")
  expect tally(tab) == "12 mm in 1 line"
}
