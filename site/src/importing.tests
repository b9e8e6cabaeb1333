import ./fitting { parting }
import ./garden_steps { grow_until_full, paths_of }
import ./geometry { Point }
import ./outline { Outline, Role }
import ./plot
import ./slow_model { gap_between, has_crossing, is_inside, paths_in_svg }
import ./starters { Starter }
import ./svg_file
import ./svg_samples { described, full_page, mixed_bag, page }
import ./vector { Vector, distance }

fn imported(file: Str) -> (Garden, Text) {
  (garden, report) = garden_of(svg_file.read(file), 1, 640)
  (garden, ([report.headline()] + report.remarks()).join(" "))
}

fn contents(garden: Garden) -> List<Text> { garden.drawing.outlines().map(described) }

fn grown(take garden: Garden) -> List<Outline> {
  grow_until_full(edit garden)
  garden.drawing.outlines()
}

test "a rectangle is fitted to the sheet, and its line fills it" {
  set_time_limit(120s)
  (garden, _) =
    imported(page(`viewBox="0 0 100 50"`, `<rect x="10" y="10" width="40" height="20"/>`))
  expect contents(garden) == ["wall 10 55 190 145", "line 96 100 104 100"]
  expect grown(garden)[1].length() > 250_000.0
}

test "an O grows in its band" {
  set_time_limit(120s)
  (garden, _) = imported(
    page(
      `width="10cm" height="10cm" viewBox="0 0 1000 1000"`,
      `<g transform="translate(500 500) scale(2)"><circle r="200"/><circle r="100"/></g>`,
    )
  )

  [outer, inner, line] = grown(garden) else panic("there are two walls and a line")
  center = Point { x: 10000, y: 10000 }
  expect outer.points.all(point => distance(point, center).is_near(4000.0, 2.0))
  expect inner.points.all(point => distance(point, center).is_near(2000.0, 2.0))
  expect line.length() > 40_000.0
  expect line.points.all(point => 2150.0 < distance(point, center) < 3850.0)
}

test "of three nested squares, the middle band stays bare" {
  (garden, message) = imported(
    full_page(
      `<rect width="200" height="200"/><path d="M20 20h160v160H20z m30 30h100v100H50z m30 30h40v40H80z"/>`
    )
  )

  expect contents(garden)[..3] == ["wall 20 20 180 180", "wall 50 50 150 150", "wall 80 80 120 120"]
  outlines = garden.drawing.outlines()
  depths =
    outlines[3..].map(line => outlines[..3].count(wall => is_inside(line.points[0], wall.points)))
  expect depths == [1, 3] and message == "3 outlines taken. None left out."
}

test "what's left out is counted by its reason" {
  (garden, message) = imported(full_page(mixed_bag))
  expect contents(garden) == ["wall 20 20 80 80", "line 46 50 54 50"]
  expect message
    == "1 outline taken. Left out: 2 touching, 1 too small, 1 off the sheet, 1 unread. "
      + "Shapes that overlap or touch need to be merged or moved apart first. "
      + "Text isn't read, so convert it to paths first."
}

test "a region with a line gets no other, and a thin one goes without" {
  (garden, message) = imported(
    full_page(
      `<rect x="20" y="20" width="160" height="160"/><path d="M60 100Q100 60 140 100"/>`
        + `<rect x="20" y="185" width="160" height="3"/>`
    )
  )

  expect contents(garden) == ["wall 20 20 180 180", "line 60 80 140 100", "wall 20 185 180 188"]
  parabola = List.filled_by(81, i => Vector {
    x: F64(6000 + 100 * i),
    y: 8000.0 + 1.25 * F64((i - 40) * (i - 40)),
  })

  expect parting(garden.drawing.outlines()[1], parabola) < 5.0
  expect message
    == "3 outlines taken. None left out. 1 region went without a line, for lack of room."
}

test "an outline that's left out isn't in the way of a later one" {
  (garden, _) = imported(full_page(`<path d="M10 20h20M20 10v40M10 40h20"/>`))
  expect contents(garden) == ["line 10 20 30 20", "line 10 40 30 40"]
}

// A Plotter SVG as it used to be saved, with every point.
fn old_plot(garden: Garden) -> Text {
  outlines = plot.smoothed(garden.drawing)
  layers = [(Role.living, "1 lines"), (Role.wall, "2 walls")].map(((role, label)) => {
    paths = outlines.filter(it => it.role == role).map(it => "<path d='{it.path_data()}'/>")
    "<g inkscape:label='{label}'>{paths.join("")}</g>"
  })

  page(`width="200mm" height="200mm" viewBox="0 0 20000 20000"`, layers.join(""))
}

test "a Plotter SVG opens as it was plotted" {
  set_time_limit(120s)
  var before = Starter.tiles.garden(1)
  grow_until_full(edit before)
  file = each(plot.svg(before.drawing, true), old_plot(before))
  (garden, message) = imported(file)
  kinds = contents(garden).map(it => it[..4].text())
  expect ["wall", "line", "ring"].map(kind => kinds.count(it => it == kind)) == [9, 5, 4]
  expect message == "18 outlines taken. None left out."

  outlines = garden.drawing.outlines()
  for i, plotted in paths_in_svg(file) {
    limit = if outlines[i].role == :wall { 10.0 } else { 50.0 }
    expect parting(outlines[i], plotted.points.map(point => Vector.of(point))) <= limit
  }
}

test "a plotted loop round the very edge of the sheet isn't taken for a background" {
  (layer, kind) = each(("frame", "wall"), ("1 lines", "ring"))
  (before, _) = imported(full_page("<g id='{layer}'><path d='M0 0h200v200H0zM90 100h20'/></g>"))
  (after, message) = imported(plot.svg(before.drawing, true))
  expect contents(after).sorted() == ["line 90 100 110 100", "{kind} 0 0 200 200"]
  expect message == "2 outlines taken. None left out."
}

type Place = Int where -5 <= it <= 65
type Form = circle | rect | curve | loop_ | triangle

fn drawn(form: Form, a: Place, b: Place, c: Place, d: Place) -> Text {
  match form {
    :circle => "<circle cx='{a}' cy='{b}' r='{c + 6}' transform='scale(0.7) translate({d})'/>"
    :rect => "<rect x='{a}' y='{b}' width='{c + 6}' height='{d + 6}' rx='{a % 3 + 2}'/>"
    :curve => "<path d='M{a} {b}Q{c} {d} {d} {a}'/>"
    :loop_ => "<path d='M{a} {b}C{c} {d} {d} {a} {b} {c}z'/>"
    :triangle => "<polygon points='{a} {b} {c} {d} {b} {c}'/>"
  }
}

test "whatever the shapes, each is counted once, and nothing crosses or is pressed as they grow" (
  shapes: List<(Form, Place, Place, Place, Place)>,
) {
  set_time_limit(120s)
  some_shapes = shapes[..min(shapes.size, 8)].map(((form, a, b, c, d)) => drawn(form, a, b, c, d))
  (fresh, report) = garden_of(svg_file.read(full_page(some_shapes.join(""))), 1, 400)
  expect report.taken + report.touching + report.too_small + report.off_sheet == some_shapes.size

  var garden = copy fresh
  for _ in 0..20 { garden.step() }
  (before, after) = (paths_of(fresh), paths_of(garden))
  expect not has_crossing(before) and not has_crossing(after)
  for i, wall in fresh.drawing.lines {
    for j, line in fresh.drawing.lines {
      if wall.role == :wall and line.role == :living {
        least = if j < report.taken {
          min(gap_between(before[i], before[j]), 160.0) - 0.1
        } else {
          160.0
        }

        expect gap_between(after[i], after[j]) >= least
      }
    }
  }
}
