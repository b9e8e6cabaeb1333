import json
import random
import test_tabs { BrowserTab, TestColor, becomes_true, css, open_blank_tab, wait }
import ./color_measures { total_difference }
import ./garden { Garden }
import ./geometry { Point }
import ./keepsake { Keepsake }
import ./look { Look }
import ./page_steps {
  grow_until_full, open_blank_sheet, pixels, saved, saved_paths, tally, use_tool,
}
import ./picture { Picture }
import ./shape_samples { box_wall, ring, stroke }
import ./slow_model { Path, edges_of, gap_between, is_inside }

with test_tabs

// Whether a path stands out from what's within 1.5 mm on each side of it, at up to `count` places
// that are spread along it.
fn shows(path: Path, count: Int, color_at: fn(Vector) -> TestColor) -> Bool {
  edges = edges_of([path])
  edges.chunks(edges.size.ceil_div(count)).all(group => {
    (start, end) = (Vector.of(group[0].start), Vector.of(group[0].end))
    (middle, across) =
      ((start + end) * 0.5, (end - start).turned() * (1.0 / (end - start).length()))
    on_line = color_at(middle)
    [across, across * -1.0].all(side => {
      [45.0, 60.0, 30.0, 75.0, 100.0, 125.0, 150.0].any(gap => {
        total_difference(color_at(middle + side * gap), on_line) >= 100
      })
    })
  })
}

fn shows_on_screen(tab: BrowserTab, path: Path, count: Int) -> Bool {
  scale = pixels(tab, 0.01)
  shows(path, count, place => tab.color_at(css("#sheet canvas"), place.x * scale, place.y * scale))
}

fn shows_in_print(picture: Picture, path: Path) -> Bool {
  shows(path, path.points.size, place => {
    point = place.nearest_point()
    picture.at(point.x, point.y)
  })
}

fn open_terraces() -> BrowserTab {
  tab = open_blank_sheet()
  tab.resize(1280, 800, pixel_ratio: 2.0)
  tab.click("Terraces")
  tab
}

test "a ring that has grown inward shows on its terraces, on the screen and in print" {
  set_time_limit(120s)
  tab = open_terraces()
  tab.click("{each(Ink.all).label} colors")
  use_tool(tab, "Oval", [(40.0, 40.0), (160.0, 160.0)])
  use_tool(tab, "Ring", [(100.0, 100.0), (155.0, 100.0)])
  grow_until_full(tab)
  wait(2s)
  ring = saved_paths(tab)[0]
  expect shows_on_screen(tab, ring, 40)
  expect shows_in_print(Picture(saved(tab, "Print PNG")), ring)
}

// The clearest place near the middle of the sheet that's on one side of a ring, in mm.
fn widest_gap(ring: Path, is_within: Bool) -> (F64, F64) {
  places = List.filled_by(41 * 41, i => Point { x: 8000 + i % 41 * 100, y: 8000 + i / 41 * 100 })
  best = places
      .filter(place => is_inside(place, ring.points) == is_within)
      .max_by(
        place => gap_between(Path { points: [place], is_closed: true }, ring).to_int_clamped()
      )
    else panic("the ring comes near the middle")
  (F64(best.x) / 100.0, F64(best.y) / 100.0)
}

test "a ring shows in a gap of a grown one, whether it's inside that or outside" {
  set_time_limit(120s)
  tab = open_terraces()
  tab.type("Fold width", "1000")
  use_tool(tab, "Box", [(20.0, 20.0), (180.0, 180.0)])
  use_tool(tab, "Ring", [(100.0, 100.0), (170.0, 100.0)])
  grow_until_full(tab)
  grown = saved_paths(tab)[0]
  for is_within in [true, false] { use_tool(tab, "Ring", [widest_gap(grown, is_within)]) }
  expect tally(tab).ends_with("in 3 lines")
  expect becomes_true(2m, () => tab.is_disabled("Grow"))

  (rings, picture) = (saved_paths(tab)[..3], Picture(saved(tab, "Print PNG")))
  for ring in rings { expect shows_in_print(picture, ring) }
  for ink in Ink.all {
    tab.click("{ink.label} colors")
    wait(2s)
    for ring in rings { expect shows_on_screen(tab, ring, 8) }
  }
}

// Rings and lines are planted in a box at different times, so that the later ones lie on the
// earlier ones' layers. A shape that would touch another is refused.
fn any_artwork(seed: Int) -> Artwork {
  var rng = random.new(seed)
  var artwork = Artwork { garden: Garden(seed, rng.between(360, 1000)) }
  (corner, center) = (Vector { x: 3000.0, y: 3000.0 }, Vector { x: 10000.0, y: 10000.0 })
  expect artwork.garden.plant(box_wall(center - corner, center + corner))
  expect artwork.garden.plant(ring(center, 1000.0 + 1800.0 * rng.float()))
  while artwork.garden.drawing.lines.size < 6 {
    for _ in 0..200 { _ = artwork.step() }
    place = center + Vector { x: rng.float() - 0.5, y: rng.float() - 0.5 } * 5000.0
    _ = artwork.garden.plant(
      if artwork.garden.drawing.lines.size % 2 == 0 {
        stroke([place, place + Vector { x: 300.0 }])
      } else {
        ring(place, 150.0)
      }
    )
  }

  for _ in 0..200 { _ = artwork.step() }
  artwork
}

test "whatever has grown, every line shows over the terraces, in every color" {
  set_time_limit(120s)
  artwork = any_artwork(each(0..6))
  tab = open_blank_tab()
  tab.resize(1280, 800, pixel_ratio: 3.0)
  tab.store(:local, "sheet", json.encode(Keepsake(artwork, Look { stacking: :terraces })))
  tab.visit("/")
  lines = saved_paths(tab)[..5]
  for ink in Ink.all {
    tab.click("{ink.label} colors")
    wait(500ms)
    for line in lines { expect shows_on_screen(tab, line, 6) }
  }
}
