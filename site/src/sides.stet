// What it means to be inside a loop, and the changes that can't alter that. Nothing here is built
// into the page.
import ./geometry { Point, Segment, Triangle, are_apart, is_outside, side }

part proofs/sides

// How many times a loop with these corners goes round a point. It's 0 for a point that's outside.
pub spec fn winding(corners: [Point], point: Point) -> Int {
  opaque

  crossings(corners, corners.size, point)
}

// Adds up the crossings of the loop's first `count` edges.
spec fn crossings(corners: [Point], count: Int, point: Point) -> Int {
  if count <= 0 or count > corners.size { return 0 }
  crossings(corners, count - 1, point) + crossing(corners[count - 1], corner(corners, count), point)
}

// 1 if an edge goes down through the ray to the right of a point, and -1 if it goes up through it.
spec fn crossing(start: Point, end: Point, point: Point) -> Int {
  opaque

  turn = side(Segment { start, end }, point)
  if start.y <= point.y < end.y and turn > 0 {
    1
  } else if end.y <= point.y < start.y and turn < 0 {
    -1
  } else {
    0
  }
}

// After the last corner comes the first again.
pub spec fn corner(corners: [Point], position: Int) -> Point {
  require 0 <= position <= corners.size, corners.size > 0

  corners[if position == corners.size { 0 } else { position }]
}

// Every claim about sides relies on `winding`, so this ties it to a case that's plain to see.
pub proof fn a_box_winds_round_its_inside(low: Point, high: Point, point: Point) {
  require low.x < high.x, low.y < high.y
  claim winding([low, Point { x: high.x, y: low.y }, high, Point { x: low.x, y: high.y }], point)
    == if low.x <= point.x < high.x and low.y <= point.y < high.y { 1 } else { 0 }

  (top_right, bottom_left) = (Point { x: high.x, y: low.y }, Point { x: low.x, y: high.y })
  corners = [low, top_right, high, bottom_left]

  // The ray can't cross the top, so the right side is the first that counts.
  prove crossings(corners, 2, point) == crossing(top_right, high, point)
}

// A point can't change sides by going along a way that never meets the loop.
pub proof fn travel_keeps_side(corners: [Point], from: Point, to: Point) {
  require every i in 0..corners.size {
    are_apart(
      Segment { start: from, end: to },
      Segment { start: corners[i], end: corner(corners, i + 1) },
    )
  }

  claim winding(corners, to) == winding(corners, from)

  if corners.size > 0 { travel_so_far(corners, corners.size, from, to) }
}

// Nor can it if the loop's corners move, so long as no edge sweeps over it. Each edge has an end
// that stays where it was.
pub proof fn sliding_keeps_side(before: [Point], after: [Point], point: Point) {
  require before.size == after.size
  require every i in 0..before.size {
    swings_clear(before[i], corner(before, i + 1), after[i], corner(after, i + 1), point)
  }

  claim winding(after, point) == winding(before, point)

  if before.size > 0 { sliding_so_far(before, after, before.size, point) }
}

// Whether an edge can get to a new place by moving at most one end, and not pass over the point.
pub spec fn swings_clear(
  start: Point,
  end: Point,
  new_start: Point,
  new_end: Point,
  point: Point,
) -> Bool {
  (new_start == start and new_end == end)
    or (new_start == start and is_outside(point, Triangle { a: start, b: end, c: new_end }))
    or (new_end == end and is_outside(point, Triangle { a: end, b: start, c: new_start }))
}

// Nor if the edge from `position` is bent out to a new corner, and doesn't sweep over it.
pub proof fn bending_keeps_side(before: [Point], after: [Point], position: Size, point: Point) {
  require is_bent_at(before, after, position)
  require is_outside(point, Triangle {
    a: corner(before, position + 1),
    b: before[position],
    c: after[position + 1],
  })

  claim winding(after, point) == winding(before, point)

  bending_so_far(before, after, position, before.size, point)
}

pub spec fn is_bent_at(before: [Point], after: [Point], position: Size) -> Bool {
  position < before.size and after.size == before.size + 1 and every i, point in before {
    after[if i <= position { i } else { i + 1 }] == point
  }
}

// Nor if runs of its edges are replaced by shortcuts that cut off nothing with the point in it.
// `stops` has the positions of the corners that are left, and then the number of all the corners.
pub proof fn shortcuts_keep_side(before: [Point], after: [Point], stops: [Size], point: Point) {
  require are_shortcuts_past(point, before, after, stops)
  claim winding(after, point) == winding(before, point)

  shortcuts_so_far(before, after, stops, after.size, point)
}

pub spec fn are_shortcuts_past(
  point: Point,
  before: [Point],
  after: [Point],
  stops: [Size],
) -> Bool {
  stops.size == after.size + 1
    and stops[0] == 0
    and stops[after.size] == before.size
    and every i in 0..after.size {
      is_outside_fan(point, before, stops[i], stops[i + 1])
        and after[i] == before[stops[i]]
        and corner(after, i + 1) == corner(before, stops[i + 1])
    }
}

// What a shortcut cuts off is covered by the triangles from its start to each edge that it skips.
pub spec fn is_outside_fan(point: Point, corners: [Point], from: Size, to: Size) -> Bool {
  from < to <= corners.size and every k in from + 1..to {
    is_outside(point, Triangle { a: corners[from], b: corners[k], c: corner(corners, k + 1) })
  }
}
