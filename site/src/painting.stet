// Paints a garden on a canvas. Everything here is measured in the sheet's units, and not in pixels.
import browser
import colors { Color }
import ./drawing { Line, wall_gap }
import ./garden { Garden }
import ./geometry { sheet_size }
import ./inks { Ink, blend, color }
import ./look { Look }
import ./outline { Outline, following }

const wall_width = 50.0
const rim_width = 30.0
const shade_count = 12
const food_color = "rgb(255 214 10 / 0.6)"
const frost_color = "rgb(70 190 255 / 0.6)"

// Sizes a canvas, wipes it, and gives a pen that's scaled to the sheet.
pub fn fresh_pen(canvas: HTMLCanvasElement, pixels: Int) -> CanvasRenderingContext2D {
  if canvas.width != pixels or canvas.height != pixels {
    canvas.width = pixels
    canvas.height = pixels
  }

  pen = canvas.get_context("2d") else panic("a canvas has a 2D context")
  scale = F64(pixels) / F64(sheet_size)
  pen.set_transform(scale, 0, 0, scale, 0, 0)
  pen.clear_rect(0, 0, sheet_size, sheet_size)
  pen.line_cap = :round
  pen.line_join = :round
  pen
}

pub fn new_canvas() -> HTMLCanvasElement { document.create_element("canvas") }

// `stack` has the layers, if they've been painted yet.
pub fn paint_garden(
  pen: CanvasRenderingContext2D,
  garden: Garden,
  stack: HTMLCanvasElement?,
  look: Look,
) {
  pen.fill_style = "{color(look.ink.paper)}"
  pen.fill_rect(0, 0, sheet_size, sheet_size)
  outlines = garden.drawing.outlines()

  // A loop is the lowest of its own terraces, and everything else goes over the layers.
  if look.stacking == :terraces {
    fill_loops(pen, outlines, blend(look.ink.body, look.ink.deep, 0.25))
  }

  if stack is some(layers) { pen.draw_image(layers, 0, 0, sheet_size, sheet_size) }
  if look.stacking != :terraces { fill_loops(pen, outlines, color(look.ink.body)) }
  if look.shows_walls { paint_walls(pen, outlines, look.ink) }
  if look.stacking == :terraces { paint_rims(pen, garden, outlines, look.ink) }
  for index, line in garden.drawing.lines {
    if line.role == :living { stroke_by_age(pen, garden, line, outlines[index], look.ink) }
  }
}

// A ring's terraces can be the same color as a line. They reach where the ring no longer does, so
// any line may lie on them, and each gets a rim that it stands out against.
fn paint_rims(pen: CanvasRenderingContext2D, garden: Garden, outlines: [Outline], ink: Ink) {
  if not outlines.any(is_ring) { return }
  pen.stroke_style = "{color(ink.haze)}"
  for outline in outlines {
    if outline.role == :wall { continue }
    pen.line_width = line_width(garden, outline) + 2.0 * rim_width
    pen.stroke(path_where(outline, _ => true))
  }
}

fn line_width(garden: Garden, outline: Outline) -> F64 {
  F64(garden.reach) * if outline.is_closed { 0.08 } else { 0.17 }
}

// Shows what the brushes have done. It's no part of the picture, so it's left out of a saved one.
pub fn paint_brushwork(pen: CanvasRenderingContext2D, garden: Garden) {
  // The marks stop short of a wall that a line has been pressed toward.
  pen.line_width = min(F64(garden.reach) * 0.4, 2.0 * F64(wall_gap) - wall_width)
  for index, outline in garden.drawing.outlines() {
    if outline.role == :wall { continue }
    ids = garden.drawing.lines[index].ids
    pen.stroke_style = frost_color
    pen.stroke(path_where(outline, position => garden.drawing.is_fixed[ids[position]]))

    // Food only runs out as time passes, which it doesn't in a garden that's full.
    if garden.is_full() { continue }
    pen.stroke_style = food_color
    pen.stroke(path_where(outline, position => garden.is_fed(ids[position])))
  }
}

fn paint_walls(pen: CanvasRenderingContext2D, outlines: [Outline], ink: Ink) {
  pen.begin_path()
  for outline in outlines {
    if outline.role != :wall { continue }
    pen.move_to(outline.points[0].x, outline.points[0].y)
    for point in outline.points[1..] { pen.line_to(point.x, point.y) }
    pen.close_path()
  }

  pen.stroke_style = "{color(ink.wall)}"
  pen.line_width = wall_width
  pen.stroke()
}

// A loop inside another is a hole in it.
fn fill_loops(pen: CanvasRenderingContext2D, outlines: [Outline], fill: Color) {
  pen.fill_style = "{fill}"
  pen.fill(path_of(outlines, is_ring), :evenodd)
}

fn is_ring(outline: Outline) -> Bool { outline.role == :living and outline.is_closed }

fn stroke_by_age(
  pen: CanvasRenderingContext2D,
  garden: Garden,
  line: Line,
  outline: Outline,
  ink: Ink,
) {
  shades = shades_along(garden, line)
  pen.line_width = line_width(garden, outline)
  for shade in 0..=shade_count {
    pen.stroke_style = "{blend(ink.old, ink.young, F64(shade) / F64(shade_count))}"
    pen.stroke(path_where(outline, position => shades[position] == shade))
  }
}

// How lately each node had room. It's smoothed along the line, which would otherwise be speckled.
fn shades_along(garden: Garden, line: Line) -> List<Int> {
  var youth = F64(garden.buds[line.ids[0]].roomy_at)
  var shades = List<Int>()
  for id in line.ids {
    youth += (F64(garden.buds[id].roomy_at) - youth) * 0.1
    share = (youth + 1.0) / F64(garden.age + 1)
    shades.push((share * share * F64(shade_count)).round().to_int_clamped(0, shade_count))
  }

  shades
}

pub fn path_of(outlines: [Outline], is_chosen: fn(Outline) -> Bool) -> Path2D {
  path = Path2D()
  for outline in outlines {
    if is_chosen(outline) { add_curve(path, outline, 0, outline.points.size) }
  }

  path
}

// The stretches of an outline whose nodes are chosen.
fn path_where(outline: Outline, is_chosen: fn(Size) -> Bool) -> Path2D {
  path = Path2D()
  var start = 0
  for position in 0..=outline.points.size {
    if position < outline.points.size and is_chosen(position) { continue }
    if start < position { add_curve(path, outline, start, position) }
    start = position + 1
  }

  path
}

// Adds the stretch that belongs to the nodes `from..to`. Each has a curve that runs between the
// middles of its two links, which rounds off the corners.
fn add_curve(path: Path2D, outline: Outline, from: Size, to: Size) {
  (points, count) = (outline.points, outline.points.size)
  before = points[if from > 0 { from - 1 } else if outline.is_closed { count - 1 } else { 0 }]
  path.move_to(F64(before.x + points[from].x) / 2.0, F64(before.y + points[from].y) / 2.0)
  for position in from..to {
    (point, next) = (points[position], points[following(position, count, outline.is_closed)])
    path.quadratic_curve_to(
      point.x,
      point.y,
      F64(point.x + next.x) / 2.0,
      F64(point.y + next.y) / 2.0,
    )
  }
}
