// Lemmas for sides.stet. Each follows a loop edge by edge. What an edge gains at its end the next
// one loses at its start, so it all cancels once the loop has closed.
part of sides

proof fn travel_so_far(corners: [Point], count: Int, from: Point, to: Point) {
  require 0 <= count <= corners.size, corners.size > 0
  require every i in 0..corners.size {
    are_apart(
      Segment { start: from, end: to },
      Segment { start: corners[i], end: corner(corners, i + 1) },
    )
  }

  claim crossings(corners, count, to) - crossings(corners, count, from)
    == shadow(from, to, corner(corners, count)) - shadow(from, to, corners[0])

  if count > 0 {
    travel_so_far(corners, count - 1, from, to)
    travel_past_edge(corners[count - 1], corner(corners, count), from, to)
  }
}

// 1 or -1 for a corner that the ray passes over as its point travels, and otherwise 0.
spec fn shadow(from: Point, to: Point, place: Point) -> Int {
  opaque

  turn = side(Segment { start: from, end: to }, place)
  if from.y < place.y <= to.y and turn < 0 {
    -1
  } else if to.y < place.y <= from.y and turn > 0 {
    1
  } else {
    0
  }
}

proof fn travel_past_edge(a: Point, b: Point, from: Point, to: Point) {
  require are_apart(Segment { start: from, end: to }, Segment { start: a, end: b })
  claim crossing(a, b, to) - crossing(a, b, from) == shadow(from, to, b) - shadow(from, to, a)

  (edge, way) = (Segment { start: a, end: b }, Segment { start: from, end: to })
  (p, q, r, s) = (side(edge, to), -side(edge, from), side(way, b), -side(way, a))

  // With these weights the four points balance, from whichever end of the way they're measured.
  signs_cancel(q, to.y - from.y, r, a.y - from.y, s, b.y - from.y)
  signs_cancel(p, from.y - to.y, r, a.y - to.y, s, b.y - to.y)

  side_of_a_level_point(a, b, from)
  side_of_a_level_point(a, b, to)
  side_of_a_level_point(from, to, a)
  side_of_a_level_point(from, to, b)
}

proof fn sliding_so_far(before: [Point], after: [Point], count: Int, point: Point) {
  require before.size == after.size, before.size > 0, 0 <= count <= before.size
  require every i in 0..before.size {
    swings_clear(before[i], corner(before, i + 1), after[i], corner(after, i + 1), point)
  }

  claim crossings(after, count, point) - crossings(before, count, point)
    == crossing(corner(before, count), corner(after, count), point)
      - crossing(before[0], after[0], point)

  if count > 0 {
    sliding_so_far(before, after, count - 1, point)
    swing_past_point(
      before[count - 1],
      corner(before, count),
      after[count - 1],
      corner(after, count),
      point,
    )
  }
}

proof fn swing_past_point(
  start: Point,
  end: Point,
  new_start: Point,
  new_end: Point,
  point: Point,
) {
  require swings_clear(start, end, new_start, new_end, point)
  claim crossing(new_start, new_end, point) - crossing(start, end, point)
    == crossing(end, new_end, point) - crossing(start, new_start, point)

  if is_outside(point, Triangle { a: start, b: end, c: new_end }) {
    triangle_misses(start, end, new_end, point)
  }

  // It's the same if the edge's start moves instead.
  if is_outside(point, Triangle { a: end, b: start, c: new_start }) {
    triangle_misses(end, start, new_start, point)
  }
}

proof fn bending_so_far(before: [Point], after: [Point], position: Size, count: Int, point: Point) {
  require is_bent_at(before, after, position), 0 <= count <= before.size
  require is_outside(point, Triangle {
    a: corner(before, position + 1),
    b: before[position],
    c: after[position + 1],
  })

  claim crossings(after, if count <= position { count } else { count + 1 }, point)
    == crossings(before, count, point)

  if count > 0 { bending_so_far(before, after, position, count - 1, point) }
  triangle_misses(corner(before, position + 1), before[position], after[position + 1], point)
}

proof fn shortcuts_so_far(
  before: [Point],
  after: [Point],
  stops: [Size],
  count: Int,
  point: Point,
) {
  require are_shortcuts_past(point, before, after, stops), 0 <= count <= after.size
  claim crossings(after, count, point) == crossings(before, stops[count], point)

  if count > 0 {
    shortcuts_so_far(before, after, stops, count - 1, point)
    fan_misses(before, stops[count - 1], stops[count], point)
  }
}

proof fn fan_misses(corners: [Point], from: Size, to: Size, point: Point) {
  require is_outside_fan(point, corners, from, to)
  claim crossings(corners, to, point) - crossings(corners, from, point)
    == crossing(corners[from], corner(corners, to), point)

  if to > from + 1 {
    fan_misses(corners, from, to - 1, point)
    triangle_misses(corners[from], corners[to - 1], corner(corners, to), point)
  }
}

proof fn triangle_misses(a: Point, b: Point, c: Point, point: Point) {
  require is_outside(point, Triangle { a, b, c })
  claim crossing(a, b, point) + crossing(b, c, point) + crossing(c, a, point) == 0

  p = side(Segment { start: b, end: c }, point)
  q = side(Segment { start: c, end: a }, point)
  r = side(Segment { start: a, end: b }, point)

  // With these weights the corners balance on the point.
  signs_cancel(p, a.x - point.x, q, b.x - point.x, r, c.x - point.x)
  signs_cancel(p, a.y - point.y, q, b.y - point.y, r, c.y - point.y)
}

// A point that's level with a segment, and wholly to the left or right of it, is on that side.
proof fn side_of_a_level_point(start: Point, end: Point, point: Point) {
  spec turn = side(Segment { start, end }, point)
  spec is_level = min(start.y, end.y) <= point.y <= max(start.y, end.y) and start.y != end.y
  claim if is_level and point.x < min(start.x, end.x) { have_one_sign(turn, end.y - start.y) }
  claim if is_level and point.x > max(start.x, end.x) { have_one_sign(turn, start.y - end.y) }
}

// If three products add up to nothing, then one is positive only if another is negative.
proof fn signs_cancel(p: Int, x: Int, q: Int, y: Int, r: Int, z: Int) {
  require p * x + q * y + r * z == 0
  claim (have_one_sign(p, x) or have_one_sign(q, y) or have_one_sign(r, z))
    == (have_one_sign(p, -x) or have_one_sign(q, -y) or have_one_sign(r, -z))
}

spec fn have_one_sign(a: Int, b: Int) -> Bool { (a > 0 and b > 0) or (a < 0 and b < 0) }
