import test_tabs { BrowserTab, css }
import ./deeds { come_to_rest }
import ./keepsake { Keepsake }
import ./page_steps { open_blank_sheet, tally, use_tool }
import ./tools { Tool }

with test_tabs

fn press_all(tab: BrowserTab, keys: Str) {
  for key in keys.words() { tab.press(key) }
}

test "a box and a line can be drawn with only the keyboard" {
  tab = open_blank_sheet()
  press_all(tab, "tab space shift+right shift+right shift+down shift+down space")
  press_all(tab, "shift+up left enter shift+left left enter")
  expect tally(tab) == "12 mm in 1 line"
}

// Where each line reaches to, and how much of it is fixed or fed, in millimeters.
fn measures(sheet: Keepsake) -> List<F64> {
  var found = List<F64>()
  for strand in sheet.strands {
    (xs, ys) = (strand.outline.xs, strand.outline.ys)
    for edge in [xs.min(), xs.max(), ys.min(), ys.max()] {
      found.push(F64(edge else panic("a line has points")) / 100.0)
    }

    found.push(F64(strand.is_fixed.count(is_fixed => is_fixed)))
    found.push(F64(strand.fed_until.count(age => age > 0)))
  }

  found
}

test "every tool does the same from the keyboard as from a mouse" {
  tool = each(Tool.all)
  tab = open_blank_sheet()
  tab.set_frame_rate(10)
  use_tool(tab, "Line", [(60.0, 123.0), (140.0, 123.0)])
  use_tool(tab, "Fix", [(100.0, 123.0)])
  before = measures(come_to_rest(tab))
  use_tool(tab, tool.label, [(100.0, 100.0), (130.0, 100.0), (130.0, 120.0), (110.0, 120.0)])
  by_mouse = measures(come_to_rest(tab))
  tab.click("Undo")

  tab.focus("Draw with the keyboard")
  press_all(tab, "space shift+right shift+right shift+right shift+down shift+down")
  press_all(tab, "shift+left shift+left space")
  by_keys = measures(come_to_rest(tab))

  // A mouse is only as exact as a pixel, which can take in one more point of a line.
  expect by_mouse != before and by_keys.size == by_mouse.size
  for i, measure in by_keys { expect measure.is_near(by_mouse[i], 1.0) }
}

test "Escape or Tab drops the keyboard's shape, and the mouse can draw again" {
  tab = open_blank_sheet()
  press_all(tab, "l tab space shift+right")
  expect tab.count(css(".draft")) == 1
  tab.press(each("escape", "tab"))
  expect tab.count(css(".draft")) == 0
  use_tool(tab, "Line", [(20.0, 20.0), (50.0, 20.0)])
  expect tally(tab) == "30 mm in 1 line"
}
