// Scales and centers an SVG's outlines, and tells which are walls and which are lines.
import ./fitting
import ./geometry { sheet_size, units_per_mm }
import ./numbers { px_per_mm }
import ./outline { Outline }
import ./refusal { Refusal }
import ./shapes { path_length }
import ./svg_file { Figure, Svg }
import ./tracing { Bounds }
import ./transform { Transform }
import ./vector { Vector }

const mm = F64(units_per_mm)
const fitted_size = 180.0 * mm
const smallest = 2.0 * mm
const longest_total = 20_000.0 * mm

// An outline that ends this near to its start is closed.
const widest_seam = 0.05 * mm

// A size or a place that's out by less than this rounds to the right one.
const hair = 0.49

pub type Placed = outline(Outline) | too_small | off_sheet

pub fn placed(svg: Svg) -> List<Placed> {
  claim if succeeds { result.size == svg.figures.size }

  to_sheet = placement(svg)
  var all = List<Placed>(), total = 0.0
  for figure in svg.figures {
    path = svg.tracing.flattened(figure.subpath, to_sheet, longest_total - total + hair)
      else fail Refusal.too_long
    seam = (path[path.size - 1] - path[0]).length()
    total += path_length(path) + if figure.subpath.is_closed { seam } else { 0.0 }
    if total > longest_total + hair { fail Refusal.too_long }

    Bounds { low, high } = svg.tracing.bounds(figure.subpath)
    (corner, opposite) = (to_sheet.apply(low), to_sheet.apply(high))
    all.push(
      if max(opposite.x - corner.x, opposite.y - corner.y) < smallest - 1e-6 {
        :too_small
      } else if not is_on_sheet(corner) or not is_on_sheet(opposite) {
        :off_sheet
      } else if not figure.subpath.is_closed and seam > widest_seam {
        :outline(fitting.stroke(path))
      } else {
        :outline(if figure.is_in_lines_layer { fitting.ring(path) } else { fitting.wall(path) })
      }
    )
  }

  all
}

fn is_on_sheet(place: Vector) -> Bool {
  -hair <= place.x <= F64(sheet_size) + hair and -hair <= place.y <= F64(sheet_size) + hair
}

fn placement(svg: Svg) -> Transform {
  if svg.page.is_true_size and svg.page.size is some(size) {
    return centered(size * 0.5, mm / px_per_mm)
  }

  var whole = svg.tracing.bounds((svg.figures.first() else return Transform {}).subpath)
  for figure in svg.figures[1..] { whole = whole.including(svg.tracing.bounds(figure.subpath)) }
  longer = max(whole.size().x, whole.size().y)
  centered((whole.low + whole.high) * 0.5, if longer > 0.0 { fitted_size / longer } else { 1.0 })
}

// Puts `middle` at the middle of the sheet.
fn centered(middle: Vector, scale: F64) -> Transform {
  half = F64(sheet_size) / 2.0
  Transform { a: scale, d: scale, e: half - middle.x * scale, f: half - middle.y * scale }
}
