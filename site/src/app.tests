import test_tabs { css, open_blank_tab, open_tab, wait }
import ./page_steps {
  grow_until_full, is_bare, length_mm, open_blank_sheet, open_small_parcel, saved, status, tally,
  use_tool,
}

with test_tabs

test "the page opens on a line that's growing, and Pause holds it" {
  tab = open_tab("/")
  opening = length_mm(tab)
  expect opening > 300.0 and tally(tab).ends_with("in 1 line")
  wait(500ms)
  tab.click("Pause")
  grown = length_mm(tab)
  wait(1s)
  expect grown > opening and length_mm(tab) == grown
  expect status(tab) == "Press Grow to let it grow."
  tab.click("Grow")
  wait(500ms)
  expect length_mm(tab) > grown
}

test "the page fits a phone, a tablet and a laptop, with the sheet square and in view" {
  set_time_limit(120s)
  (width, height) = each((360, 740), (820, 1180), (1100, 700), (1366, 768))
  tab = open_small_parcel()
  tab.resize(width, height)
  (sheet, grow) = (tab.bounding_box(css("#sheet")), tab.bounding_box("Grow"))
  expect not tab.overflows_horizontally(css("html"))
  expect sheet.width > 320.0 and sheet.width.is_near(sheet.height, 1.0)
  expect grow.y + grow.height <= F64(height)
  expect not is_bare(tab, 40.0, 40.0) and is_bare(tab, 40.0, 43.0)
}

test "for someone who prefers less motion, the opening waits for Grow" {
  tab = open_blank_tab()
  tab.set_reduced_motion(true)
  tab.visit("/")
  expect status(tab) == "Press Grow to let it grow."
}

test "pressing things at random breaks nothing" {
  set_time_limit(120s)
  tab = open_small_parcel()
  tab.set_frame_rate(4)
  tab.run_random_steps(60)
}

test "on a phone, choosing a starter brings the sheet back into view" {
  tab = open_small_parcel()
  tab.resize(360, 640)
  tab.click("Heart")
  wait(1s)
  expect tab.bounding_box(css("#sheet")).y > -1.0
}

test "the tally turns to meters, and leaves the walls out" {
  tab = open_blank_sheet()
  use_tool(tab, "Ring", [(100.0, 100.0), (190.0, 100.0)])
  use_tool(tab, "Ring", [(100.0, 100.0), (100.0, 15.0)])
  use_tool(tab, "Box", [(80.0, 80.0), (120.0, 120.0)])
  expect tally(tab) == "1.10 m in 2 lines"
}

test "a click of Line in a large box grows to about 5 m, and is saved in three kinds of file" {
  set_time_limit(300s)
  tab = open_blank_sheet()
  use_tool(tab, "Box", [(20.0, 20.0), (180.0, 180.0)])
  use_tool(tab, "Line", [(100.0, 100.0)])
  expect tally(tab) == "8 mm in 1 line"
  grow_until_full(tab)
  expect 4700.0 <= length_mm(tab) <= 5300.0 and tally(tab).ends_with(" m in 1 line")

  for button in ["Plotter SVG", "Print PNG", "Save sheet"] { _ = saved(tab, button) }
  expect tab.downloads().map(file => file.name)
    == ["growing-line.svg", "growing-line.png", "growing-line-sheet.json"]
}
