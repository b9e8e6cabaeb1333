import test_tabs { css, open_tab, wait }
import ./deeds { come_to_rest }
import ./keepsake { unpack_outline }
import ./page_steps {
  begin_drag, chosen_tool, grow_until_full, is_bare, open_blank_sheet, open_small_parcel, pixels,
  status, tally, use_tool,
}
import ./svg_samples { described }

with test_tabs

const refusal = "Lines never cross or touch. Draw it in a clear space, or start a blank sheet."

test "the page leads from a blank sheet to a parcel, a line and a full parcel" {
  tab = open_tab("/")
  tab.click("Blank sheet")
  expect status(tab) == "Draw a parcel with Box, Oval or Freehand." and tab.is_disabled("Grow")
  expect tally(tab) == "0 mm in 0 lines" and tab.count(css(".invitation")) == 1

  begin_drag(tab, [(20.0, 30.0), (60.0, 70.0)])
  expect tab.count(css(".invitation")) == 0
  tab.pointer_up()
  expect status(tab) == "Now put a short Line or a Ring inside it." and tab.is_disabled("Grow")
  expect not is_bare(tab, 20.0, 50.0) and not is_bare(tab, 40.0, 70.0) and is_bare(tab, 40.0, 50.0)

  begin_drag(tab, [(30.0, 42.0), (42.0, 58.0)])
  tab.pointer_up()
  expect tally(tab) == "20 mm in 1 line" and not is_bare(tab, 36.0, 50.0)

  grow_until_full(tab)
  expect tab.is_disabled("Grow") and tally(tab).ends_with("mm in 1 line")
  expect [64.0, 66.0, 68.0, 70.0].all(x => is_bare(tab, x, 50.0))
}

test "a ring is filled in, and a ring inside it is a hole" {
  tab = open_blank_sheet()
  use_tool(tab, "Ring", [(100.0, 100.0), (130.0, 100.0)])
  expect tally(tab) == "188 mm in 1 line" and not is_bare(tab, 100.0, 100.0)
  use_tool(tab, "Ring", [(100.0, 100.0), (100.0, 110.0)])
  expect tally(tab) == "251 mm in 2 lines"
  expect is_bare(tab, 100.0, 100.0) and not is_bare(tab, 120.0, 100.0)
}

test "a line that would cross a wall is shown as refused, and isn't planted" {
  tab = open_small_parcel()
  begin_drag(tab, [(40.0, 50.0), (55.0, 50.0)])
  expect tab.count(css(".draft")) == 1 and tab.count(css(".draft.refused")) == 0
  tab.point_at(css("#sheet"), pixels(tab, 70.0), pixels(tab, 50.0))
  expect tab.count(css(".draft.refused")) == 1
  tab.pointer_up()
  expect tab.is_visible(refusal) and tally(tab) == "20 mm in 1 line"
}

test "a line that crosses itself is refused, and so is a parcel across a line" {
  tab = open_small_parcel()
  use_tool(tab, "Line", [(100.0, 100.0), (140.0, 140.0), (140.0, 100.0), (100.0, 140.0)])
  use_tool(tab, "Oval", [(35.0, 30.0), (45.0, 50.0)])
  expect tab.is_visible(refusal) and tally(tab) == "20 mm in 1 line" and is_bare(tab, 40.0, 30.0)
}

test "a click with a parcel tool says to drag" {
  tab = open_blank_sheet()
  begin_drag(tab, [(50.0, 50.0)])
  tab.pointer_up()
  expect tab.is_visible("Drag out a larger parcel, so that a line has room in it.")
  expect status(tab) == "Draw a parcel with Box, Oval or Freehand."
}

test "Escape drops the shape that's being drawn" {
  tab = open_blank_sheet()
  begin_drag(tab, [(20.0, 20.0), (60.0, 60.0)])
  tab.press("escape")
  tab.pointer_up()
  expect status(tab) == "Draw a parcel with Box, Oval or Freehand."
    and tab.count(css(".draft")) == 0
}

test "a second finger is ignored, and a canceled touch plants nothing" {
  tab = open_blank_sheet()
  tab.click("Line")
  sheet = css("#sheet")
  tab.finger_down(sheet, pixels(tab, 20.0), pixels(tab, 20.0))
  tab.finger_down(sheet, pixels(tab, 90.0), pixels(tab, 90.0), finger: 2)
  tab.finger_move(sheet, pixels(tab, 120.0), pixels(tab, 90.0), finger: 2)
  tab.finger_up(finger: 2)
  tab.finger_move(sheet, pixels(tab, 60.0), pixels(tab, 20.0))
  tab.finger_up()
  expect tally(tab) == "40 mm in 1 line"

  tab.finger_down(sheet, pixels(tab, 20.0), pixels(tab, 50.0))
  tab.finger_move(sheet, pixels(tab, 60.0), pixels(tab, 50.0))
  tab.cancel_touch()
  expect tally(tab) == "40 mm in 1 line" and tab.count(css(".draft")) == 0
}

test "growth waits while a shape is being drawn" {
  tab = open_small_parcel()
  tab.click("Grow")
  begin_drag(tab, [(100.0, 100.0), (120.0, 100.0)])
  held = tally(tab)
  wait(1s)
  expect tally(tab) == held
  tab.press("escape")
  wait(1s)
  expect tally(tab) != held
}

test "Undo winds back growth and then each shape, and Redo brings them back" {
  tab = open_small_parcel()
  tab.click("Grow")
  wait(1s)
  grown = tally(tab)
  tab.click("Undo")
  expect tally(tab) == "20 mm in 1 line" and tab.is_enabled("Grow")
  tab.click("Undo")
  expect status(tab) == "Now put a short Line or a Ring inside it." and is_bare(tab, 40.0, 40.0)
  tab.click("Redo")
  tab.click("Redo")
  expect tally(tab) == grown and tab.is_disabled("Redo")
}

test "Blank sheet can be undone, even if it's pressed twice" {
  tab = open_tab("/")
  expect tab.is_disabled("Undo")
  tab.click("Blank sheet")
  tab.click("Blank sheet")
  tab.click("Undo")
  expect tally(tab).ends_with("in 1 line") and tab.is_disabled("Undo")
}

test "Erase takes away the nearest line or wall, and says so if there's none" {
  tab = open_small_parcel()
  use_tool(tab, "Line", [(25.0, 45.0), (55.0, 45.0)])
  use_tool(tab, "Erase", [(40.0, 52.0)])
  expect tab.is_visible("There's nothing there to erase. Click on a line or a wall.")
  expect tally(tab) == "50 mm in 2 lines"
  use_tool(tab, "Erase", [(40.0, 41.5)])
  expect tally(tab) == "30 mm in 1 line"
  use_tool(tab, "Erase", [(21.0, 30.0)])
  expect tally(tab) == "30 mm in 1 line" and is_bare(tab, 20.0, 30.0)
  tab.click("Undo")
  expect not is_bare(tab, 20.0, 30.0)
}

test "a triangle that's drawn in one move to a side keeps the tip where it began" {
  tab = open_blank_sheet()
  corners = [(100.0, 20.0), (140.0, 180.0), (60.0, 180.0)]
  use_tool(tab, each("Freehand", "Line"), corners + [corners[0]])
  [triangle] = come_to_rest(tab).strands[..] else panic("there's one shape")
  expect triangle.outline.is_closed and triangle.outline.ys.any(y => y < 2100)
}

test "a ring stops widening 1 mm from the edge of the sheet" {
  tab = open_blank_sheet()
  use_tool(tab, "Ring", [(20.0, 100.0), (100.0, 100.0)])
  expect tally(tab) == "119 mm in 1 line"
  ring = unpack_outline(come_to_rest(tab).strands[0].outline)
  expect described(ring) == "ring 1 81 39 119"
}

test "the page loads with the tool that its sheet needs next" {
  tab = open_blank_sheet()
  expect chosen_tool(tab) == ["Box"]
  use_tool(tab, "Box", [(20.0, 20.0), (60.0, 60.0)])
  wait(2s)
  tab.reload()
  expect chosen_tool(tab) == ["Line"]
  use_tool(tab, "Line", [(40.0, 40.0)])
  wait(2s)
  tab.reload()
  expect chosen_tool(tab) == ["Feed"]
}

// The sheet is blank and has no steps, so the first three of these find nothing to change.
test "asking for another sheet drops the shape that's being drawn, even if none comes" {
  tab = open_blank_sheet()
  tab.set_frame_rate(10)
  begin_drag(tab, [(2.0, 2.0), (10.0, 10.0)])
  expect tab.count(css(".draft")) == 1
  match each(0..5) {
    0 => tab.press("ctrl+z")
    1 => tab.press("ctrl+shift+z")
    2 => tab.press_in("Blank sheet", "enter")
    3 => tab.press_in("Heart", "enter")
    else => {
      tab.store(:local, "sheet", `{"look":{},"reach":800,"age":0,"strands":[],"layers":[]}`)
      wait(100ms)
    }
  }

  expect tab.count(css(".draft")) == 0
}
