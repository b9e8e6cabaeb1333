// The tools, and the outline that a drag with one of them stands for.
import ./garden { Brush }
import ./geometry { sheet_size }
import ./mesh { Mesh }
import ./outline { Outline }
import ./shapes
import ./vector { Vector }

pub table Tool | label: Str | key: Str | hint: Str {
  box          | "Box"      | "b"      | "Drag from corner to corner. A parcel inside another is an island."
  oval         | "Oval"     | "o"      | "Drag from corner to corner. A parcel inside another is an island."
  freehand     | "Freehand" | "h"      | "Draw round any shape. It closes when you let go."
  line         | "Line"     | "l"      | "Click for a stroke, or draw one. End where you began to close it."
  ring         | "Ring"     | "r"      | "Click for a small ring, or drag out a larger one. It stays closed."
  erase        | "Erase"    | "e"      | "Click a line or a wall to take the whole of it away."
  feed         | "Feed"     | "f"      | "Brush a line to speed it up for a while, wherever it has room."
  fix          | "Fix"      | "x"      | "Brush a line to freeze it. The rest grows on around it."
  wash         | "Wash"     | "w"      | "Brush a line to thaw what's fixed and rinse off any food."
}

pub table Tool.brush(self) -> Brush? {
  :feed => :feed
  :fix  => :fix
  :wash => :wash
  else  => none
}

pub fn Tool.draws(self) -> Bool { self != :erase and @brush() is none }

// The pointer has to travel this far to add to the path, which irons out a shaky hand.
const shortest_leg = 120.0

// A drag that's shorter than this is a click.
const click_length = 300.0

// A hand can miss the beginning of its loop by this much.
const widest_miss = 600.0

const narrowest_parcel = 500.0
const sheet_margin = 100.0

// `path` is where the pointer has been, held to the sheet, and `tip` is where it really is now.
pub type Gesture { pub readonly tool: Tool, path: List<Vector>, pub readonly tip: Vector }
  claim @path.size > 0

pub fn Gesture.new(tool: Tool, start: Vector) -> Gesture {
  Gesture { tool, path: [on_sheet(start)], tip: start }
}

pub fn Gesture.go_to(edit self, place: Vector) {
  @tip = place
  held = on_sheet(place)
  if (held - @path[@path.size - 1]).length() >= shortest_leg { @path.push(held) }
}

fn on_sheet(place: Vector, margin: F64 = sheet_margin) -> Vector {
  far_edge = F64(sheet_size) - margin
  Vector { x: place.x.clamp(margin, far_edge), y: place.y.clamp(margin, far_edge) }
}

// This is none for a brush or the eraser, and for a drag that's too small to make a parcel.
pub fn Gesture.outline(self) -> Outline? {
  (start, end) = (@path[0], on_sheet(@tip))
  match @tool {
    :box if is_roomy([start, end]) => Outline.wall(shapes.box(start, end))
    :oval if is_roomy([start, end]) => Outline.wall(shapes.oval(start, end))
    :freehand if is_roomy(@path) =>
      Outline.wall(shapes.evenly_spaced(loop_in(@path, must_close: true) else @path, true))
    :line => drawn_line(@path)
    :ring => drawn_ring(start, (end - start).length())
    else => none
  }
}

fn is_roomy(path: [Vector]) -> Bool {
  spread(path.map(place => place.x)) >= narrowest_parcel
    and spread(path.map(place => place.y)) >= narrowest_parcel
}

fn spread(values: [F64]) -> F64 { (values.max() else 0.0) - (values.min() else 0.0) }

fn drawn_line(path: [Vector]) -> Outline {
  if loop_in(path) is some(round) { return Outline.ring(shapes.evenly_spaced(round, true)) }
  if shapes.path_length(path) >= click_length {
    return Outline.stroke(shapes.evenly_spaced(path, false))
  }

  half = Vector { x: 400.0 }
  Outline.stroke(shapes.evenly_spaced([on_sheet(path[0] - half), on_sheet(path[0] + half)], false))
}

// A ring stops widening at the edge of the sheet.
fn drawn_ring(start: Vector, dragged: F64) -> Outline {
  center = on_sheet(start, margin: sheet_margin + click_length)
  far_edge = F64(sheet_size)
  room = min(min(center.x, far_edge - center.x), min(center.y, far_edge - center.y)) - sheet_margin
  Outline.ring(shapes.circle(center, min(max(dragged, click_length), room)))
}

// A hand that draws a loop either stops a little short or overshoots. This finds where the end of
// the path comes back to its beginning, and keeps what's between. It's none if the path should be
// taken as it was drawn.
fn loop_in(path: [Vector], must_close: Bool = false) -> [Vector]? {
  if path.size < 8 { return none }
  nearest = try nearest_ends(path, path.size / 4)

  // A narrow neck comes near itself too, so look closer to the ends until nothing would be lost.
  var span = path.size / 4
  while nearest_ends(path, span) is some(ends) {
    if is_only_overlap(path, ends) { return between(path, ends) }
    span /= 2
  }

  // Loose ends are only cut off a path that would otherwise be refused for crossing itself.
  if Mesh().with_chain(shapes.evenly_spaced(path, must_close), must_close) is not none {
    return none
  }

  between(path, nearest)
}

// Two positions in a path, at which it could be closed.
data Ends { first: Int, last: Int }

// The nearest pair among the first and the last `span` places, if that's near enough.
fn nearest_ends(path: [Vector], span: Int) -> Ends? {
  var least = min(widest_miss, shapes.path_length(path) / 10.0)
  var ends: Ends? = none
  for first in 0..span {
    for last in path.size - span..path.size {
      gap = (path[last] - path[first]).length()
      if gap < least { (least, ends) = (gap, some(Ends { first, last })) }
    }
  }

  ends
}

// Whether all that lies beyond the ends just runs alongside the loop.
fn is_only_overlap(path: [Vector], ends: Ends) -> Bool {
  round = shapes.evenly_spaced(between(path, ends), true).map(Vector.of)
  beyond = path[..ends.first] + path[ends.last + 1..]
  beyond.all(place => round.any(kept => (kept - place).length() < widest_miss))
}

// The ends themselves may be just past a crossing, so they're left out too.
fn between(path: [Vector], ends: Ends) -> [Vector] { path[ends.first + 1..ends.last] }
