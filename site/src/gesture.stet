// A drag with one of the tools, and the outline that it stands for.
import ./geometry { sheet_size }
import ./mesh { Mesh }
import ./outline { Outline }
import ./shapes
import ./tools { Tool }
import ./vector { Vector }

// The pointer has to travel this far to add to the path, which irons out a shaky hand.
const shortest_leg = 120.0

// A drag that's shorter than this is a click.
const click_length = 300.0

// A hand can miss the beginning of its loop by this much.
const widest_miss = 600.0

// A path with fewer places than this hasn't been round anything.
const fewest_in_a_loop = 8

const narrowest_parcel = 500.0
const sheet_margin = 100.0

// `path` is where the pointer has been, held to the sheet, and `tip` is where it really is now.
pub type Gesture { pub readonly tool: Tool, path: List<Vector>, pub readonly tip: Vector }
  claim @path.size > 0

pub fn Gesture.new(tool: Tool, start: Vector) -> Gesture {
  Gesture { tool, path: [on_sheet(start)], tip: start }
}

pub fn Gesture.go_to(edit self, place: Vector) {
  (from, to) = (on_sheet(@tip), on_sheet(place))
  @tip = place

  // Where a long move starts may be a corner, even if only a short one led on to it.
  if (to - from).length() >= shortest_leg and heads_for(@path, from) { @path.push(from) }
  if (to - @path[@path.size - 1]).length() >= shortest_leg { @path.push(to) }
}

// Whether a place is ahead of the path's end.
fn heads_for(path: [Vector], place: Vector) -> Bool {
  path is [.., before, end] and (place - end).dot(end - before) > 0.0
}

fn on_sheet(place: Vector, margin: F64 = sheet_margin) -> Vector {
  far_edge = F64(sheet_size) - margin
  Vector { x: place.x.clamp(margin, far_edge), y: place.y.clamp(margin, far_edge) }
}

// This is none for a brush or the eraser, and for a drag that's too small to make a parcel.
pub fn Gesture.outline(self) -> Outline? {
  (start, end) = (@path[0], on_sheet(@tip))
  match @tool {
    :box if is_roomy([start, end]) => Outline.wall(shapes.box(start, end))
    :oval if is_roomy([start, end]) => Outline.wall(shapes.oval(start, end))
    :freehand if is_roomy(@path) =>
      Outline.wall(shapes.evenly_spaced(loop_in(@path, must_close: true) else @path, true))
    :line => drawn_line(@path)
    :ring => drawn_ring(start, (end - start).length())
    else => none
  }
}

fn is_roomy(path: [Vector]) -> Bool {
  spread(path.map(place => place.x)) >= narrowest_parcel
    and spread(path.map(place => place.y)) >= narrowest_parcel
}

fn spread(values: [F64]) -> F64 { (values.max() else 0.0) - (values.min() else 0.0) }

fn drawn_line(path: [Vector]) -> Outline {
  if loop_in(path) is some(round) { return Outline.ring(shapes.evenly_spaced(round, true)) }
  if shapes.path_length(path) >= click_length {
    return Outline.stroke(shapes.evenly_spaced(path, false))
  }

  half = Vector { x: 400.0 }
  Outline.stroke(shapes.evenly_spaced([on_sheet(path[0] - half), on_sheet(path[0] + half)], false))
}

// A ring stops widening at the edge of the sheet.
fn drawn_ring(start: Vector, dragged: F64) -> Outline {
  center = on_sheet(start, margin: sheet_margin + click_length)
  far_edge = F64(sheet_size)
  room = min(min(center.x, far_edge - center.x), min(center.y, far_edge - center.y)) - sheet_margin
  Outline.ring(shapes.circle(center, min(max(dragged, click_length), room)))
}

// A hand that draws a loop either stops a little short or overshoots. This finds where the end of
// the path comes back to its beginning, and keeps what's between. It's none if the path should be
// taken as it was drawn.
fn loop_in(drawn: [Vector], must_close: Bool = false) -> List<Vector>? {
  path = in_short_legs(drawn)
  if path.size < fewest_in_a_loop { return none }
  nearest = try nearest_ends(path, path.size / 4)
  if stops_short(path) and is_untangled(path, true) { return path }

  // A narrow neck comes near itself too, so look closer to the ends until nothing would be lost.
  var span = path.size / 4
  while nearest_ends(path, span) is some(ends) {
    if is_only_overlap(path, ends) { return between(path, ends) }
    span /= 2
  }

  // Loose ends are only cut off a path that would otherwise be refused for crossing itself. A few
  // straight strokes that cross are no lasso.
  if drawn.size < fewest_in_a_loop or is_untangled(path, must_close) { return none }
  between(path, nearest)
}

// Cuts up the long legs, so that a loop is closed alike however quickly it was drawn.
fn in_short_legs(path: [Vector]) -> List<Vector> {
  var places: List<Vector> = [path[0]]
  for i in 1..path.size {
    way = path[i] - path[i - 1]
    legs = (way.length() / shortest_leg).floor().to_int_clamped()
    for leg in 1..legs { places.push(path[i - 1] + way * (F64(leg) / F64(legs))) }
    places.push(path[i])
  }

  places
}

// Whether the path's ends are near and haven't passed each other. At a sharp corner, only one of
// them may point at the other.
fn stops_short(path: [Vector]) -> Bool {
  (start, end) = (path[0], path[path.size - 1])
  (end - start).length() < allowed_miss(path)
    and (heads_for(path, start) or heads_for([path[1], start], end))
}

fn allowed_miss(path: [Vector]) -> F64 { min(widest_miss, shapes.path_length(path) / 10.0) }

fn is_untangled(path: [Vector], is_closed: Bool) -> Bool {
  Mesh().with_chain(shapes.evenly_spaced(path, is_closed), is_closed) is not none
}

// Two positions in a path, at which it could be closed.
data Ends { first: Int, last: Int }

// The nearest pair among the first and the last `span` places, if that's near enough.
fn nearest_ends(path: [Vector], span: Int) -> Ends? {
  var least = allowed_miss(path)
  var ends: Ends? = none
  for first in 0..span {
    var last = path.size - span
    while last < path.size {
      gap = (path[last] - path[first]).length()
      if gap < least { (least, ends) = (gap, some(Ends { first, last })) }

      // No leg is twice the shortest, so the places that are passed over can't be near enough.
      last += 1 + ((gap - least) / (2.0 * shortest_leg)).floor().to_int_clamped()
    }
  }

  ends
}

// Whether all that lies beyond the ends just runs alongside the loop.
fn is_only_overlap(path: [Vector], ends: Ends) -> Bool {
  round = shapes.evenly_spaced(path[ends.first..=ends.last], true).map(Vector.of)
  beyond = path[..ends.first] + path[ends.last + 1..]
  beyond.all(place => round.any(kept => (kept - place).length() < widest_miss))
}

// Either end may be a corner, so they're only left out if they're just past a crossing.
fn between(path: [Vector], ends: Ends) -> [Vector] {
  whole = path[ends.first..=ends.last]
  if is_untangled(whole, true) { whole } else { path[ends.first + 1..ends.last] }
}
