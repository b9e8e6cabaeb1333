import test_tabs { TestColor, css, wait }
import ./deeds { come_to_rest }
import ./geometry { Point }
import ./keepsake { unpack_outline }
import ./page_steps {
  color_at, grow_until_full, is_bare, length_mm, open_blank_sheet, open_small_parcel, use_tool,
  status, tally,
}
import ./vector { distance }

with test_tabs

test "a starter brings its own lines, colors and fold width, and Undo brings back the sheet" {
  tab = open_small_parcel()
  tab.click("Tiles")
  expect tally(tab).ends_with("in 9 lines") and status(tab) == "Growing wherever there's room."
  expect tab.texts(css("#fold-width")) == ["3.3 mm"]
  expect tab.texts(css(".choices [aria-pressed=true]")) == ["Terraces"]
  expect color_at(tab, 2.0, 2.0) == TestColor { r: 0x12, g: 0x3c, b: 0x78, a: 255 }
  tab.click("Undo")
  expect tally(tab) == "20 mm in 1 line" and tab.texts(css("#fold-width")) == ["4.8 mm"]
}

test "folds end up about as wide as the slider says, and narrowing them makes room in a full parcel" {
  tab = open_small_parcel()
  tab.type("Fold width", "800")
  expect tab.texts(css("#fold-width")) == ["6.0 mm"]
  grow_until_full(tab)

  // Half a fold along each wall belongs to the wall, and the line's lanes share out the rest.
  expect length_mm(tab).is_near(34.0 * 34.0 / 6.0, 30.0)
  tab.type("Fold width", "400")
  expect status(tab) == "Growing wherever there's room."
  wait(30s)
  expect length_mm(tab).is_near(37.0 * 37.0 / 3.0, 50.0)
}

test "a higher speed grows more in the same time" {
  var lengths = List<F64>()
  for speed in ["50", "200"] {
    tab = open_small_parcel()
    tab.type("Speed", speed)
    expect tab.texts(css("#speed")) == ["{speed}%"]
    tab.click("Grow")
    wait(2s)
    lengths.push(length_mm(tab))
    tab.close()
  }

  expect lengths[1] > 2.0 * lengths[0]
}

test "colors and hidden walls show at once on a sheet that's paused" {
  tab = open_small_parcel()
  tab.click("Pen colors")
  expect color_at(tab, 100.0, 100.0) == TestColor { r: 255, g: 255, b: 255, a: 255 }
  expect color_at(tab, 40.0, 40.0).r < 60 and not is_bare(tab, 20.0, 30.0)
  tab.click("Show walls")
  expect is_bare(tab, 20.0, 30.0) and not is_bare(tab, 40.0, 40.0)
}

test "terraces show where a ring began, and Off shows only the line as it is" {
  set_time_limit(120s)
  tab = open_blank_sheet()
  use_tool(tab, "Box", [(20.0, 20.0), (70.0, 70.0)])
  use_tool(tab, "Ring", [(45.0, 45.0)])
  tab.click("Terraces")
  grow_until_full(tab)
  (peak, body) = (
    TestColor { r: 0xff, g: 0xe6, b: 0xb8, a: 255 },
    TestColor { r: 0xe8, g: 0x60, b: 0x4f, a: 255 },
  )

  // Only the line itself lies over the top terrace.
  ring = unpack_outline(come_to_rest(tab).strands[1].outline)
  on_top = List
    .filled_by(81, i => Point { x: 4300 + i % 9 * 50, y: 4300 + i / 9 * 50 })
    .filter(place => distance(place, Point { x: 4500, y: 4500 }) <= 200.0)
    .filter(place => ring.points.all(point => distance(place, point) > 120.0))
  expect on_top.size >= 10
  for place in on_top {
    expect color_at(tab, F64(place.x) / 100.0, F64(place.y) / 100.0) == peak
  }

  expect color_at(tab, 49.0, 45.0) != peak

  tab.click("Off")
  row = List.filled_by(40, i => color_at(tab, 25.0 + F64(i), 45.0))
  expect row.has(body) and not row.has(peak)

  tab.click("Terraces")
  tab.click("Undo")
  expect color_at(tab, 45.0, 45.0) != peak and is_bare(tab, 52.0, 45.0)
}

test "relief leaves shade below a line that has been fixed, and none above it" {
  tab = open_small_parcel()
  use_tool(tab, "Fix", [(30.0, 40.0), (50.0, 40.0)])
  use_tool(tab, "Line", [(120.0, 120.0), (150.0, 120.0)])
  tab.click("Relief")
  tab.click("Grow")
  tab.set_frame_rate(10)
  wait(7s)
  expect not is_bare(tab, 40.0, 42.5) and is_bare(tab, 40.0, 38.0)
  use_tool(tab, "Erase", [(40.0, 40.0)])
  expect is_bare(tab, 40.0, 42.5)
}
