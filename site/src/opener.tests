import test_tabs { BrowserTab, css, wait }
import ./deeds { come_to_rest, summary }
import ./keepsake { Keepsake }
import ./page_steps {
  begin_drag, length_mm, open_blank_sheet, open_file, open_small_parcel, saved, status, tally,
  use_tool,
}

import ./sheet_file

with test_tabs

test "Save sheet works with only a wall, and not when the sheet is blank" {
  tab = open_blank_sheet()
  expect tab.is_disabled("Save sheet")
  use_tool(tab, "Box", [(20.0, 20.0), (60.0, 60.0)])
  (kept, file) = (come_to_rest(tab), saved(tab, "Save sheet"))
  tab.click("Heart")
  open_file(tab, "box.json", file)
  expect come_to_rest(tab) == kept
}

test "a saved sheet opens as it was, with its look, and its fixed part stays still" {
  set_time_limit(120s)
  tab = open_blank_sheet()
  tab.set_frame_rate(10)
  tab.click("Heart")
  wait(3s)
  tab.click("Pause")
  use_tool(tab, "Fix", [(88.0, 105.0)])
  for choice in ["Cyanotype colors", "Show walls"] { tab.click(choice) }
  (plot, print, file) =
    (saved(tab, "Plotter SVG"), saved(tab, "Print PNG"), saved(tab, "Save sheet"))
  (kept, length) = (come_to_rest(tab), length_mm(tab))
  for choice in ["Blank sheet", "Pen colors", "Show walls"] { tab.click(choice) }
  tab.reload()

  open_file(tab, "heart.json", file)
  opened: List<Text> = ["in 1 line", "3.9 mm", "Terraces", "Cyanotype colors", "false"]
  expect status(tab) == "Press Grow to let it grow." and summary(tab) == opened
  expect saved(tab, "Plotter SVG") == plot and saved(tab, "Print PNG") == print
  expect come_to_rest(tab) == kept
  tab.click("Undo")
  expect summary(tab) == ["in 0 lines", "3.9 mm", "Terraces", "Pen colors", "true"]
  tab.click("Redo")
  expect summary(tab) == opened

  tab.click("Grow")
  wait(2s)
  frozen = fixed_places(kept)
  expect frozen.size > 5 and fixed_places(come_to_rest(tab)) == frozen
  expect length_mm(tab) > length + 20.0
}

fn fixed_places(sheet: Keepsake) -> List<(Int, Int)> {
  line = sheet.strands[1]
  var places = List<(Int, Int)>()
  for i, is_fixed in line.is_fixed {
    if is_fixed { places.push((line.outline.xs[i], line.outline.ys[i])) }
  }

  places
}

test "opening a file drops the shape that was being drawn, and pauses growth" {
  tab = open_small_parcel()
  file = saved(tab, "Save sheet")
  tab.click("Grow")
  tab.click("Line")
  begin_drag(tab, [(100.0, 100.0), (130.0, 100.0)])
  open_file(tab, "parcel.json", file)
  tab.pointer_up()
  expect tally(tab) == "20 mm in 1 line" and status(tab) == "Press Grow to let it grow."
}

// The newest notice, once a file has been opened.
fn notice_for(tab: BrowserTab, name: Str, contents: [u8]) -> Text {
  open_file(tab, name, contents)
  tab.texts(css(".toast")).first_where(text => text.starts_with(name)) else ""
}

test "each bad file is refused with its reason, and Redo still works afterward" {
  tab = open_small_parcel()
  use_tool(tab, "Line", [(35.0, 30.0), (45.0, 30.0)])
  var crossed = come_to_rest(tab)
  crossed.strands[2].outline.ys = List.filled_by(11, i => 3550 + 100 * i)
  for _ in 0..2 { tab.click("Undo") }
  before = come_to_rest(tab)

  file = sheet_file.write(crossed).into_bytes()
  cases: List<(Text, List<u8>, Text)> = [
    ("empty.svg", [], "It's empty."),
    ("photo.png", [0x89, 'P', 'N', 'G', 13, 10, 26, 10], "It's neither an SVG nor a sheet file."),
    ("half.json", file[..file.size / 2], "It's a sheet file, but it's damaged."),
    ("crossed.json", file, "It's a damaged sheet file, whose lines cross, touch or are broken."),
  ]
  for (name, contents, reason) in cases {
    expect notice_for(tab, name, contents).starts_with("{name} wasn't opened. {reason}")
    expect come_to_rest(tab) == before
  }

  tab.click("Redo")
  expect tally(tab) == "20 mm in 1 line"
}
