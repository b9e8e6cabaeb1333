import json
import test_tabs { TestColor, css, open_blank_tab, wait }
import ./artwork { Artwork }
import ./color_measures { total_difference }
import ./garden { Brush }
import ./garden_steps { dab, is_still_growing, planted }
import ./inks { Ink }
import ./keepsake { Keepsake }
import ./look { Stacking }
import ./page_steps { color_at, open_blank_sheet, pixels, use_tool }
import ./shape_samples { box_wall, mm, ring, stroke }

with test_tabs

test "a wall inside a ring can be seen" {
  tab = open_blank_sheet()
  use_tool(tab, "Ring", [(100.0, 100.0), (160.0, 100.0)])
  use_tool(tab, "Box", [(80.0, 80.0), (120.0, 120.0)])
  expect color_at(tab, 80.0, 100.0) != color_at(tab, 70.0, 100.0)
}

test "a ring that's drawn on another's terraces can be seen" {
  tab = open_blank_sheet()
  use_tool(tab, "Ring", [(100.0, 100.0), (160.0, 100.0)])
  tab.click("Terraces")
  tab.click("Grow")
  wait(100ms)
  tab.click("Pause")
  use_tool(tab, "Ring", [(100.0, 100.0), (120.0, 100.0)])
  expect color_at(tab, 80.0, 100.0) != color_at(tab, 70.0, 100.0)
}

// Each shape has an edge at x = 80 mm, which is about a pixel wide.
test "every kind of shape shows on a ring and its layers, in every look" {
  set_time_limit(120s)
  (stacking, (tool, path)) = (
    each(Stacking.all),
    each(
      ("Box", [(80.0, 80.0), (120.0, 120.0)]),
      ("Line", [(80.0, 80.0), (80.0, 120.0)]),
      ("Ring", [(100.0, 100.0), (120.0, 100.0)]),
    ),
  )
  tab = open_blank_sheet()
  tab.set_frame_rate(10)
  use_tool(tab, "Ring", [(100.0, 100.0), (160.0, 100.0)])
  tab.click(stacking.label)
  tab.click("Grow")
  wait(300ms)
  tab.click("Pause")
  use_tool(tab, tool, path)
  for ink in Ink.all {
    tab.click("{ink.label} colors")
    ground = color_at(tab, 70.0, 100.0)
    across_edge = [80.0, 79.7, 79.4, 79.1]
    expect across_edge.any(x => total_difference(color_at(tab, x, 100.0), ground) >= 50)
  }
}

// A box from 20 to 50 mm with a line that wider folds have pressed outward. The fixed ring round
// it gives the line a rim on terraces.
fn pressed_artwork() -> Artwork {
  var garden = planted([ring(mm(35.0, 35.0), 3000.0)], reach: 360)
  expect garden.brush(:fix, dab(mm(35.0, 35.0), 4000.0))
  expect garden.plant(box_wall(mm(20.0, 20.0), mm(50.0, 50.0)))
  expect garden.plant(stroke([mm(31.0, 35.0), mm(39.0, 35.0)]))

  var artwork = Artwork { garden }
  for reach in [360, 1000] {
    artwork.garden.set_reach(reach)
    while is_still_growing(artwork.garden) { _ = artwork.step() }
  }

  artwork
}

test "nothing that's painted along the widest line covers the wall that it's pressed toward" {
  set_time_limit(120s)
  (stacking, brush) = (each(Stacking.all), each(Brush.feed, Brush.fix))
  var artwork = pressed_artwork()
  expect artwork.garden.brush(brush, dab(mm(35.0, 35.0), 2500.0))
  tab = open_blank_tab()
  tab.resize(1500, 1000, pixel_ratio: 3.0)
  tab.store(:local, "sheet", json.encode(Keepsake(artwork, Look { stacking })))
  tab.visit("/")
  wait(500ms)

  // This is just within the side of the wall that faces the line.
  for along in 21..50 {
    for (x, y) in [(F64(along), 20.1), (20.1, F64(along))] {
      expect tab.color_at(css("#sheet canvas"), pixels(tab, x), pixels(tab, y))
        == TestColor { r: 0x4f, g: 0x87, b: 0x94, a: 255 }
    }
  }
}
