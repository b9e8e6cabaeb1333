// A drag with one of the tools, and the outline that it stands for.
import ./geometry { sheet_size }
import ./loops { Trail, shortest_leg }
import ./outline { Outline }
import ./shapes
import ./tools { Tool }
import ./vector { Vector }

// A drag that's shorter than this is a click.
const click_length = 300.0

const narrowest_parcel = 500.0
const sheet_margin = 100.0

// `path` is where the pointer has been, held to the sheet, and `tip` is where it really is now.
pub type Gesture { pub readonly tool: Tool, path: List<Vector>, pub readonly tip: Vector }
  claim @path.size > 0

pub fn Gesture.new(tool: Tool, start: Vector) -> Gesture {
  Gesture { tool, path: [on_sheet(start)], tip: start }
}

pub fn Gesture.go_to(edit self, place: Vector) {
  (from, to) = (on_sheet(@tip), on_sheet(place))
  @tip = place

  // Where a long move starts may be a corner, even if only a short one led on to it.
  is_long = (to - from).length() >= shortest_leg
  if is_long and @path is [.., before, end] and from.is_beyond(before, end) { @path.push(from) }
  if (to - @path[@path.size - 1]).length() >= shortest_leg { @path.push(to) }
}

fn on_sheet(place: Vector, margin: F64 = sheet_margin) -> Vector {
  far_edge = F64(sheet_size) - margin
  Vector { x: place.x.clamp(margin, far_edge), y: place.y.clamp(margin, far_edge) }
}

// This is none for a brush or the eraser, and for a drag that's too small to make a parcel.
pub fn Gesture.outline(self) -> Outline? {
  (start, end) = (@path[0], on_sheet(@tip))
  match @tool {
    :box if is_big_enough([start, end]) => Outline.wall(shapes.box(start, end))
    :oval if is_big_enough([start, end]) => Outline.wall(shapes.oval(start, end))
    :freehand if is_big_enough(@path) =>
      Outline.wall(loops.as_meant(Trail { places: @path, is_closed: true }).points())
    :line => drawn_line(@path)
    :ring => drawn_ring(start, (end - start).length())
    else => none
  }
}

fn is_big_enough(path: [Vector]) -> Bool {
  spread(path.map(place => place.x)) >= narrowest_parcel
    and spread(path.map(place => place.y)) >= narrowest_parcel
}

fn spread(values: [F64]) -> F64 { (values.max() else 0.0) - (values.min() else 0.0) }

fn drawn_line(path: [Vector]) -> Outline {
  meant = loops.as_meant(Trail { places: path, is_closed: false })
  if meant.is_closed { return Outline.ring(meant.points()) }
  if shapes.path_length(path) >= click_length { return Outline.stroke(meant.points()) }

  half = Vector { x: 400.0 }
  Outline.stroke(shapes.evenly_spaced([on_sheet(path[0] - half), on_sheet(path[0] + half)], false))
}

// A ring stops widening at the edge of the sheet.
fn drawn_ring(start: Vector, dragged: F64) -> Outline {
  center = on_sheet(start, margin: sheet_margin + click_length)
  far_edge = F64(sheet_size)
  widest =
    min(min(center.x, far_edge - center.x), min(center.y, far_edge - center.y)) - sheet_margin
  Outline.ring(shapes.circle(center, min(max(dragged, click_length), widest)))
}
