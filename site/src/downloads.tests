import test_tabs { TestColor, becomes_true, css, wait }
import ./color_measures { largest_difference }
import ./deeds { come_to_rest }
import ./geometry { Point }
import ./page_steps {
  color_at, grow_until_full, length_mm, open_blank_sheet, open_file, open_small_parcel, saved,
  saved_paths, use_tool,
}
import ./picture { Picture }
import ./slow_model {
  Path, edges_of, gap_between, gap_between_far_parts, has_crossing, is_inside, paths_in_svg,
  spots_on,
}
import ./svg_samples { full_page }
import ./vector { Vector, distance }

with test_tabs

test "there's nothing to save until there's a line" {
  tab = open_blank_sheet()
  use_tool(tab, "Box", [(20.0, 20.0), (60.0, 60.0)])
  expect tab.is_disabled("Plotter SVG") and tab.is_disabled("Print PNG")
}

test "the plotter's file has the grown line, as long as the page says and inside its box" {
  tab = open_small_parcel()
  grow_until_full(tab)
  tab.click("Plotter SVG")
  tab.click("Show walls")
  tab.click("Plotter SVG")
  expect becomes_true(5s, () => tab.downloads().size == 2)
  expect tab.downloads()[0].name == "growing-line.svg"

  [line, box] = paths_in_svg(tab.downloads()[0].text())[..] else panic("it has two paths")
  expect not line.is_closed and box.is_closed and not has_crossing([line, box])
  expect line.points.all(point => is_inside(point, box.points))
  expect distance(box.points[0], Point { x: 2000, y: 2000 }) < 30.0
  plotted_mm = edges_of([line]).sum(edge => distance(edge.start, edge.end)) / 100.0
  expect plotted_mm > 200.0 and plotted_mm.is_near(length_mm(tab), 3.0)
  expect paths_in_svg(tab.downloads()[1].text()) == [line]
}

fn path_in_mm(places: [(Int, Int)], is_closed: Bool) -> Path {
  Path { points: places.map(((x, y)) => Point { x: 100 * x, y: 100 * y }), is_closed }
}

test "a box is plotted as its four corners, and a straight line as its two ends" {
  expect saved_paths(open_small_parcel()).map(path => path.points.size) == [2, 4]

  tab = open_blank_sheet()
  file = full_page(`<rect x="20" y="20" width="160" height="160"/><path d="M60 100H140"/>`)
  open_file(tab, "box.svg", file.bytes)
  expect saved_paths(tab) == [
    path_in_mm([(60, 100), (140, 100)], false),
    path_in_mm([(20, 20), (180, 20), (180, 180), (20, 180)], true),
  ]
}

test "a circle is plotted with far fewer points, and is still round" {
  tab = open_blank_sheet()
  open_file(tab, "circle.svg", full_page(`<circle cx="100" cy="100" r="80"/>`).bytes)
  wall = saved_paths(tab)[1]
  expect wall.is_closed and wall.points.size <= 140
  for spot in edges_of([wall]).flat_map(edge => spots_on(edge, 10.0)) {
    expect 7980.0 <= (spot.x - 10000.0).hypot(spot.y - 10000.0) <= 8020.0
  }
}

test "the plot of Tiles opens again whole, and has only its lines if the walls are hidden" {
  set_time_limit(180s)
  tab = open_blank_sheet()
  tab.set_frame_rate(10)
  tab.click("Tiles")
  expect becomes_true(5m, () => tab.is_disabled("Grow"))
  file = saved(tab, "Plotter SVG")
  tab.click("Show walls")
  (lines, walls) = saved(tab, "Plotter SVG").utf8_lossy().cut_text("2 walls")
  expect lines.contains("1 lines") and paths_in_svg(lines).size == 9
  expect paths_in_svg(walls else panic("the layer is there")).is_empty()

  tab.click("Blank sheet")
  open_file(tab, "tiles.svg", file)
  expect tab.texts(css("#report p")) == ["18 outlines taken.", "None left out."]
  kinds = come_to_rest(tab).strands.map(strand => (strand.outline.role, strand.outline.is_closed))
  expect kinds.count(kind => kind == (:wall, true)) == 9
  expect kinds.count(kind => kind == (:living, false)) == 5
  expect kinds.count(kind => kind == (:living, true)) == 4
}

test "saving the plot changes nothing, and gives the same file each time" {
  set_time_limit(120s)
  tab = open_blank_sheet()
  tab.set_frame_rate(10)
  tab.click("Heart")
  wait(3s)
  tab.click("Pause")
  unfixed = come_to_rest(tab)
  use_tool(tab, "Fix", [(88.0, 105.0)])
  expect come_to_rest(tab) != unfixed

  (sheet, print) = (saved(tab, "Save sheet"), saved(tab, "Print PNG"))
  plot = saved(tab, "Plotter SVG")
  expect saved(tab, "Plotter SVG") == plot
  expect saved(tab, "Save sheet") == sheet and saved(tab, "Print PNG") == print
  tab.click("Undo")
  expect come_to_rest(tab) == unfixed
}

test "the picture is a large PNG that has the layers, but not the brushes' marks" {
  set_time_limit(120s)
  tab = open_small_parcel()
  grow_until_full(tab)
  layered = saved(tab, "Print PNG")
  expect layered[1..4] == "PNG".bytes and layered.be32(16) == 3600 and layered.be32(20) == 3600

  use_tool(tab, "Fix", [(40.0, 40.0)])
  expect saved(tab, "Print PNG") == layered
  tab.click("Off")
  expect saved(tab, "Print PNG").size < layered.size
}

fn opaque_color(hex: Int) -> TestColor {
  TestColor { r: hex >> 16, g: (hex >> 8) & 255, b: hex & 255, a: 255 }
}

test "the picture has ink all along the plotter's lines, and bare paper everywhere else" {
  set_time_limit(120s)

  // Nothing here is symmetrical, so a picture that was flipped, turned or shifted would show it.
  tab = open_blank_sheet()
  use_tool(tab, "Box", [(130.0, 20.0), (185.0, 50.0)])
  use_tool(tab, "Line", [(140.0, 30.0), (160.0, 35.0)])
  tab.click("Pen colors")
  tab.click("Off")
  grow_until_full(tab)
  picture = Picture(saved(tab, "Print PNG"))
  points = edges_of(saved_paths(tab))
    .flat_map(edge => spots_on(edge, 50.0))
    .map(spot => Vector { x: spot.x, y: spot.y }.nearest_point())

  (ink, paper) = (opaque_color(0x171717), opaque_color(0xffffff))
  expect points.size > 500

  // Where the soft edge of one stroke lies over another, the canvas rounds the ink down by 1.
  for point in points {
    expect largest_difference(picture.at(point.x, point.y), ink) <= 1
  }

  // The line is about 1.1 mm wide, so there's paper between its folds too.
  var between_folds = 0
  for x in 0..20000 by 70 {
    for y in 0..20000 by 70 {
      is_in_box = 12900 < x < 18600 and 1900 < y < 5100
      if is_in_box and points.any(point => distance(point, Point { x, y }) < 90.0) { continue }
      expect picture.at(x, y) == paper
      if is_in_box { between_folds += 1 }
    }
  }

  expect between_folds > 1000
}

test "the picture has the chosen colors and layers, as the screen does, and no hidden wall" {
  set_time_limit(120s)
  tab = open_blank_sheet()
  use_tool(tab, "Box", [(20.0, 120.0), (70.0, 170.0)])
  use_tool(tab, "Ring", [(45.0, 145.0)])
  tab.click("Ember colors")
  tab.click("Terraces")
  grow_until_full(tab)
  tab.click("Show walls")
  picture = Picture(saved(tab, "Print PNG"))

  // The ring as it was first drawn is the top terrace, and only the line itself lies over that.
  (paper, peak) = (opaque_color(0x15110f), opaque_color(0xffe27a))
  line = saved_paths(tab)[0]
  on_top = List
    .filled_by(81, i => Point { x: 4300 + i % 9 * 50, y: 14300 + i / 9 * 50 })
    .filter(point => distance(point, Point { x: 4500, y: 14500 }) <= 200.0)
    .filter(point => gap_between(Path { points: [point], is_closed: true }, line) > 80.0)
  expect on_top.size >= 10 and on_top.all(point => picture.at(point.x, point.y) == peak)
  expect picture.at(4900, 14500) != peak
  expect picture.pixel(0, 0) == paper and picture.pixel(3599, 3599) == paper
  expect picture.at(4500, 12000) == paper

  // The screen has fewer pixels, so the two are only compared away from the edges of a terrace.
  var compared = List<TestColor>()
  for x in 2200..6800 by 50 {
    printed = picture.at(x, 14050)
    corners = [(x - 40, 14010), (x + 40, 14010), (x - 40, 14090), (x + 40, 14090)]
    if corners.any(it => largest_difference(picture.at(it.0, it.1), printed) > 8) { continue }
    expect largest_difference(color_at(tab, F64(x) / 100.0, 140.5), printed) <= 8
    compared.push(printed)
  }

  expect compared.count(color => color.r > 150) >= 20 and compared.any(color => color.r < 40)
}

test "widening the folds of a full box leaves paper between the line and the wall, all round" {
  set_time_limit(120s)
  tab = open_blank_sheet()
  tab.type("Fold width", "360")
  use_tool(tab, "Box", [(70.0, 70.0), (130.0, 130.0)])
  use_tool(tab, "Line", [(90.0, 100.0), (110.0, 100.0)])
  tab.click("Pen colors")
  tab.click("Off")
  grow_until_full(tab)
  tab.type("Fold width", "1000")
  expect becomes_true(2m, () => tab.is_disabled("Grow"))
  picture = Picture(saved(tab, "Print PNG"))

  [line, box] = saved_paths(tab)[..] else panic("it has two paths")
  expect not line.is_closed and box.is_closed
  expect gap_between(line, box) >= 80.0 and gap_between_far_parts(line) >= 80.0

  // The wall is 0.5 mm wide, so this goes round just inside it.
  (corner, opposite) = (box.points[0], box.points[box.points.size / 2])
  (left, top, right, bottom) = (corner.x + 40, corner.y + 40, opposite.x - 40, opposite.y - 40)
  expect right - left > 5800 and bottom - top > 5800
  for x in left..right by 5 {
    for y in [top, bottom] { expect picture.at(x, y) == opaque_color(0xffffff) }
  }

  for y in top..bottom by 5 {
    for x in [left, right] { expect picture.at(x, y) == opaque_color(0xffffff) }
  }
}
