// The finished lines as an SVG file for a pen plotter, with one unbroken path for each.
import markup
import ./drawing {
  Drawing, clear_outlines_have_clearance, have_clearance, keeps_clear, keeps_lines, keeps_points,
  keeps_sides, old_points_remain,
}
import ./geometry { Point, sheet_mm, sheet_size }
import ./outline { Outline, Role, following, never_cross }
import ./sides { winding }
import ./thinning { thinned }
import ./vector { Vector }

// The drawing's lines with their corners rounded off. Each extra point goes through the same check
// as growth does, so smoothing can't make them cross or press them together.
pub fn smoothed(drawing: Drawing) -> List<Outline> {
  claim never_cross(result)
  claim if drawing.is_clear() { have_clearance(result) }
  claim result.size == drawing.lines.size
  claim every i, line in drawing.lines {
    result[i].is_closed == line.is_closed and result[i].role == line.role
  }

  // Without the points that it adds, each line is just as it was drawn. It adds none to a wall.
  claim every i, line in drawing.lines {
    result[i].points.filter(point => drawing.points(i).has(point)) == drawing.points(i)
      and (line.role == :living or result[i].points == drawing.points(i))
  }

  // Every point is on the side of each wall and loop that its line was on.
  claim every ring, line in drawing.lines {
    every i, outline in result {
      if line.is_closed and i != ring {
        every point in outline.points {
          winding(result[ring].points, point) == drawing.winding_round(i, ring)
        }
      }
    }
  }

  finer = with_middles(drawing)
  outlines = finer.outlines()
  proof if drawing.is_clear() { clear_outlines_have_clearance(finer, outlines) }
  prove every i in 0..drawing.lines.size { outlines[i].points == finer.points(i) }
  prove every i in 0..drawing.lines.size {
    finer.points(i).filter(point => drawing.points(i).has(point)) == drawing.points(i)
  } by {
    old_points_remain(drawing, finer, i)
  }

  outlines
}

fn with_middles(drawing: Drawing) -> Drawing {
  claim keeps_lines(drawing, result)
    and keeps_sides(drawing, result)
    and keeps_points(drawing, result)
    and keeps_clear(drawing, result)

  var finer = drawing
  for line, outline in drawing.outlines() {
    if outline.role == :wall { continue }
    for position in reverse 0..outline.segment_count() {
      // Nothing can be put after a fixed point, and a fixed stretch should be smooth too. It's only
      // freed in this copy.
      finer.set_fixed(line, position, false)

      // In a tight bend the middle may be too near the point that has just been added, since only
      // the two segments on either side of one are let off keeping clear of it.
      if not finer.insert(line, position, on_curve(outline, position, 0.5)) {
        _ = finer.insert(line, position, on_curve(outline, position, 0.35))
      }
    }
  }

  finer
}

// A point part of the way along a segment, on the cubic curve that also goes through the points on
// either side.
fn on_curve(outline: Outline, position: Size, share: F64) -> Point {
  count = outline.points.size
  next = following(position, count, outline.is_closed)
  before = if position > 0 { position - 1 } else if outline.is_closed { count - 1 } else { 0 }
  after = following(next, count, outline.is_closed)
  (a, b) = (Vector.of(outline.points[before]), Vector.of(outline.points[position]))
  (c, d) = (Vector.of(outline.points[next]), Vector.of(outline.points[after]))
  rest = 1.0 - share
  bow = (b * 2.0 - a - c) * (1.0 + rest) + (c * 2.0 - b - d) * (1.0 + share)
  (b * rest + c * share + bow * (share * rest) / 6.0).nearest_point()
}

// The paths that are in the file. `thinned` claims how near they are to the smoothed lines.
fn plotted(drawing: Drawing) -> List<Outline> {
  claim never_cross(result)
  claim result.size == drawing.lines.size
  claim every i, line in drawing.lines {
    result[i].is_closed == line.is_closed and result[i].role == line.role
  }

  claim every ring, line in drawing.lines {
    every i, path in result {
      if line.is_closed and i != ring {
        every point in path.points {
          winding(result[ring].points, point) == drawing.winding_round(i, ring)
        }
      }
    }
  }

  thinned(smoothed(drawing)).paths
}

// Walls and lines are separate Inkscape layers, which plotting software can give different pens.
pub fn svg(drawing: Drawing, with_walls: Bool) -> Text {
  outlines = plotted(drawing)
  walls = outlines.filter(outline => with_walls and outline.role == :wall).map(path)
  lines = outlines.filter(outline => outline.role == :living).map(path)
  file: Html = """
    <svg xmlns="http://www.w3.org/2000/svg" xmlns:inkscape="http://www.inkscape.org/namespaces/inkscape"
      width="{sheet_mm}mm" height="{sheet_mm}mm" viewBox="0 0 {sheet_size} {sheet_size}"
      fill="none" stroke="black" stroke-width="40" stroke-linecap="round" stroke-linejoin="round">
    <g inkscape:groupmode="layer" inkscape:label="{Role.living.layer_name()}">{lines}</g>
    <g inkscape:groupmode="layer" inkscape:label="{Role.wall.layer_name()}">{walls}</g>
    </svg>
    """
  file.text()
}

fn path(outline: Outline) -> Html { "<path d='{outline.path_data()}'/>" }
