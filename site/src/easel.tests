import colors
import test_tabs { BrowserTab, TestColor, css, wait }
import ./color_measures { contrast_ratio }
import ./inks { Ink }
import ./page_steps {
  begin_drag, color_at, grow_until_full, is_bare, open_blank_sheet, open_small_parcel, status,
  tally, use_tool,
}

with test_tabs

// The marks are wider than the line, so these look just beside it.
fn is_frosted(tab: BrowserTab, x: F64, y: F64) -> Bool {
  color = color_at(tab, x, y + 0.9)
  color.b > 150 and color.r < 80
}

fn is_fed(tab: BrowserTab, x: F64, y: F64) -> Bool {
  color = color_at(tab, x, y + 0.9)
  color.r > 140 and color.b < 60
}

fn open_long_line() -> BrowserTab {
  tab = open_blank_sheet()
  use_tool(tab, "Line", [(40.0, 100.0), (160.0, 100.0)])
  tab
}

test "each brush marks just the stretch that it passed over" {
  tab = open_long_line()
  use_tool(tab, "Fix", [(60.0, 60.0), (60.0, 140.0)])
  use_tool(tab, "Feed", [(140.0, 100.0)])
  expect is_frosted(tab, 52.0, 100.0) and is_frosted(tab, 68.0, 100.0)
  expect is_fed(tab, 132.0, 100.0) and is_fed(tab, 148.0, 100.0)
  expect [46.0, 74.0, 126.0, 154.0].all(x => is_bare(tab, x, 100.9))

  use_tool(tab, "Wash", [(72.0, 100.0), (128.0, 100.0)])
  expect is_frosted(tab, 52.0, 100.0) and is_fed(tab, 148.0, 100.0)
  expect is_bare(tab, 68.0, 100.9) and is_bare(tab, 132.0, 100.9)
}

test "a drag of a brush is one step for Undo, and one that touches nothing is none" {
  tab = open_long_line()
  use_tool(tab, "Fix", [(50.0, 100.0), (80.0, 100.0), (110.0, 100.0)])
  use_tool(tab, "Fix", [(50.0, 20.0), (80.0, 20.0)])
  use_tool(tab, "Fix", [(150.0, 100.0)])
  tab.click("Undo")
  expect is_bare(tab, 150.0, 100.9) and is_frosted(tab, 110.0, 100.0)
  tab.click("Undo")
  expect is_bare(tab, 50.0, 100.9) and is_bare(tab, 110.0, 100.9)
  expect tally(tab) == "120 mm in 1 line"
}

test "a line that's fixed all over doesn't grow, and takes off again when it's washed" {
  tab = open_small_parcel()
  use_tool(tab, "Fix", [(30.0, 40.0), (50.0, 40.0)])
  grow_until_full(tab)
  expect tally(tab) == "20 mm in 1 line"
  use_tool(tab, "Wash", [(30.0, 40.0), (50.0, 40.0)])
  wait(1s)
  expect status(tab) == "Growing wherever there's room." and tally(tab) != "20 mm in 1 line"
}

test "a fixing brush that's held still catches a line that grows into it" {
  tab = open_small_parcel()
  tab.click("Off")  // Frost is only this blue on bare paper.
  tab.click("Grow")
  tab.click("Fix")
  begin_drag(tab, [(40.0, 54.0)])
  tab.set_frame_rate(10)
  wait(15s)
  expect [44.0, 44.5, 45.0].any(y => [38.0, 40.0, 42.0].any(x => is_frosted(tab, x, y - 0.9)))
}

test "a brush is as wide as its slider says, and as the circle that follows the pointer" {
  tab = open_long_line()
  tab.click("Fix")
  tab.type("Brush width", "50")
  use_tool(tab, "Fix", [(100.0, 100.0)])
  expect tab.texts(css("#brush-width")) == ["50 mm"] and tab.attribute(css(".brush"), "r") == "2500"
  expect is_frosted(tab, 77.0, 100.0) and is_frosted(tab, 123.0, 100.0)
  expect is_bare(tab, 72.0, 100.9) and is_bare(tab, 128.0, 100.9)
  tab.hover("Box")
  expect tab.count(css(".brush")) == 0
}

test "a line that has just had room is pale, and one that stopped long ago is darker" {
  tab = open_small_parcel()
  tab.click("Off")
  use_tool(tab, "Fix", [(30.0, 40.0), (50.0, 40.0)])
  use_tool(tab, "Ring", [(130.0, 130.0)])
  tab.click("Grow")
  wait(1s)
  tab.click("Pause")
  use_tool(tab, "Wash", [(30.0, 40.0), (50.0, 40.0)])
  use_tool(tab, "Line", [(30.0, 150.0), (50.0, 150.0)])
  expect color_at(tab, 40.0, 40.0) == TestColor { r: 0xff, g: 0x9d, b: 0x7a, a: 255 }
  expect color_at(tab, 40.0, 150.0) == TestColor { r: 0xff, g: 0xf0, b: 0xd2, a: 255 }
}

test "a brush that's dragged round outside the sheet fixes nothing" {
  tab = open_blank_sheet()
  use_tool(tab, "Line", [(4.0, 100.0), (40.0, 100.0)])
  use_tool(tab, "Fix", [(20.0, 20.0), (-40.0, 20.0), (-40.0, 180.0)])
  expect is_bare(tab, 6.0, 100.9)
}

// The colors of all that's drawn over the canvas.
fn overlay_colors(tab: BrowserTab) -> List<TestColor> {
  List.filled_by(tab.count(css("#sheet svg > *")), i => {
    stroke = tab.attribute(css("#sheet svg > :nth-child({i + 1})"), "stroke") else ""
    shade = colors.parse(stroke) else panic("it has a color")
    TestColor { r: shade.red(), g: shade.green(), b: shade.blue(), a: 255 }
  })
}

test "the preview of a line stands out on a ring's palest terrace, in every set of colors" {
  set_time_limit(120s)
  tab = open_blank_sheet()
  tab.set_frame_rate(10)
  tab.click("Terraces")
  use_tool(tab, "Ring", [(100.0, 100.0), (140.0, 100.0)])
  tab.click("Grow")
  wait(3s)
  tab.click("Pause")
  tab.click("Line")
  for ink in Ink.all {
    tab.click("{ink.label} colors")
    wait(1s)
    begin_drag(tab, [(85.0, 100.0), (115.0, 100.0)])
    terrace = color_at(tab, 100.0, 100.0)
    expect (terrace.r << 16) + (terrace.g << 8) + terrace.b == ink.peak
    expect overlay_colors(tab).any(shade => contrast_ratio(shade, terrace) >= 3.0)
    tab.press("escape")
    tab.pointer_up()
  }
}

// Contrast depends only on how light a color is, so the grays stand for every ground.
test "a preview, a refused one and a brush's circle stand out on any ground, in every set of colors" {
  set_time_limit(120s)
  tab = open_small_parcel()
  tab.set_frame_rate(10)
  for ink in Ink.all {
    tab.click("{ink.label} colors")
    var looks = List<List<TestColor>>()
    for (tool, end) in [("Line", 55.0), ("Line", 70.0), ("Wash", 55.0)] {
      tab.click(tool)
      begin_drag(tab, [(40.0, 50.0), (end, 50.0)])
      look = overlay_colors(tab)
      for level in 0..=255 {
        ground = TestColor { r: level, g: level, b: level, a: 255 }
        expect look.any(shade => contrast_ratio(shade, ground) >= 3.0)
      }

      looks.push(look)
      tab.press("escape")
      tab.pointer_up()
    }

    expect looks[0] != looks[1]
  }
}
