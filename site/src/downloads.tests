import test_tabs { BrowserTab, becomes_true }
import ./geometry { Point }
import ./page_steps { grow_until_full, length_mm, open_blank_sheet, open_small_parcel, use_tool }
import ./slow_model { edges_of, has_crossing, is_inside, paths_in_svg }
import ./vector { distance }

with test_tabs

test "there's nothing to save until there's a line" {
  tab = open_blank_sheet()
  use_tool(tab, "Box", [(20.0, 20.0), (60.0, 60.0)])
  expect tab.is_disabled("Plotter SVG") and tab.is_disabled("Print PNG")
}

test "the plotter's file has the grown line, as long as the page says and inside its box" {
  tab = open_small_parcel()
  grow_until_full(tab)
  tab.click("Plotter SVG")
  tab.click("Show walls")
  tab.click("Plotter SVG")
  expect becomes_true(5s, () => tab.downloads().size == 2)
  expect tab.downloads()[0].name == "growing-line.svg"

  [line, box] = paths_in_svg(tab.downloads()[0].text())[..] else panic("it has two paths")
  expect not line.is_closed and box.is_closed and not has_crossing([line, box])
  expect line.points.all(point => is_inside(point, box.points))
  expect distance(box.points[0], Point { x: 2000, y: 2000 }) < 30.0
  plotted_mm = edges_of([line]).sum(edge => distance(edge.start, edge.end)) / 100.0
  expect plotted_mm > 200.0 and plotted_mm.is_near(length_mm(tab), 3.0)
  expect paths_in_svg(tab.downloads()[1].text()) == [line]
}

fn saved_picture(tab: BrowserTab) -> List<u8> {
  count = tab.downloads().size
  tab.click("Print PNG")
  expect becomes_true(30s, () => tab.downloads().size > count)
  tab.downloads()[count].body
}

test "the picture is a large PNG that has the layers, but not the brushes' marks" {
  set_time_limit(120s)
  tab = open_small_parcel()
  grow_until_full(tab)
  layered = saved_picture(tab)
  expect layered[1..4] == "PNG".bytes and layered.be32(16) == 3600 and layered.be32(20) == 3600

  use_tool(tab, "Fix", [(40.0, 40.0)])
  expect saved_picture(tab) == layered
  tab.click("Off")
  expect saved_picture(tab).size < layered.size
}
