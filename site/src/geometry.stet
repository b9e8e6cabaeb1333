// Places on the sheet, and exact tests for whether points, segments and triangles touch.
//
// Coordinates are whole numbers, so no test here depends on rounding.

pub const units_per_mm = 100
pub const sheet_mm = 200
pub const sheet_size = sheet_mm * units_per_mm

pub type Coordinate = Int where 0 <= it <= sheet_size

// y points down.
pub data Point { x: Coordinate, y: Coordinate }
pub data Segment { start: Point, end: Point }
pub data Triangle { a: Point, b: Point, c: Point }

// Which side of the segment's line the point is on, as a sign. It's 0 on the line itself.
pub fn side(segment: Segment, point: Point) -> Int {
  (start, end) = (segment.start, segment.end)
  (end.x - start.x) * (point.y - start.y) - (end.y - start.y) * (point.x - start.x)
}

fn is_to_one_side(a: Segment, b: Segment) -> Bool {
  (first, second) = (side(b, a.start), side(b, a.end))
  (first > 0 and second > 0) or (first < 0 and second < 0)
}

fn is_left_or_above(a: Segment, b: Segment) -> Bool {
  max(a.start.x, a.end.x) < min(b.start.x, b.end.x)
    or max(a.start.y, a.end.y) < min(b.start.y, b.end.y)
}

// Whether two segments have no point in common, not even an end.
pub fn are_apart(a: Segment, b: Segment) -> Bool {
  is_left_or_above(a, b) or is_left_or_above(b, a) or is_to_one_side(a, b) or is_to_one_side(b, a)
}

// Whether a line that runs along `segment` and then on to `next` doubles back over itself.
pub fn folds_back(segment: Segment, next: Point) -> Bool {
  (start, end) = (segment.start, segment.end)
  side(segment, next) == 0
    and (start.x - end.x) * (next.x - end.x) + (start.y - end.y) * (next.y - end.y) > 0
}

// Whether a point is neither in a triangle nor on its edge. The triangle may be flat.
pub fn is_outside(point: Point, triangle: Triangle) -> Bool {
  Triangle { a, b, c } = triangle
  is_beyond(point.x, a.x, b.x, c.x)
    or is_beyond(point.y, a.y, b.y, c.y)
    or have_both_signs(
      side(Segment { start: a, end: b }, point),
      side(Segment { start: b, end: c }, point),
      side(Segment { start: c, end: a }, point),
    )
}

fn is_beyond(value: Int, a: Int, b: Int, c: Int) -> Bool {
  value < min(a, min(b, c)) or value > max(a, max(b, c))
}

fn have_both_signs(a: Int, b: Int, c: Int) -> Bool {
  min(a, min(b, c)) < 0 and max(a, max(b, c)) > 0
}

pub fn squared_length(segment: Segment) -> Int {
  (x, y) = (segment.end.x - segment.start.x, segment.end.y - segment.start.y)
  x * x + y * y
}

// The square of the distance from a point to the nearest part of a segment, rounded down.
pub fn squared_distance(point: Point, segment: Segment) -> Int {
  (start, end, whole) = (segment.start, segment.end, squared_length(segment))
  along = (point.x - start.x) * (end.x - start.x) + (point.y - start.y) * (end.y - start.y)
  if along <= 0 { return squared_length(Segment { start, end: point }) }
  if along >= whole { return squared_length(Segment { start: end, end: point }) }
  side(segment, point) * side(segment, point) / whole
}

// The same between two segments that don't cross, which are nearest at an end of one of them.
pub fn squared_gap(a: Segment, b: Segment) -> Int {
  min(
    min(squared_distance(a.start, b), squared_distance(a.end, b)),
    min(squared_distance(b.start, a), squared_distance(b.end, a)),
  )
}

// Whether going `s` parts in `n` along `a` leads to the same place as `t` parts along `b`.
spec fn meet_at(a: Segment, b: Segment, s: Int, t: Int, n: Int) -> Bool {
  a.start.x * (n - s) + a.end.x * s == b.start.x * (n - t) + b.end.x * t
    and a.start.y * (n - s) + a.end.y * s == b.start.y * (n - t) + b.end.y * t
}

// Every other claim about crossing relies on `are_apart`, so this ties it to what touching means.
pub proof fn apart_segments_never_meet(a: Segment, b: Segment, s: Int, t: Int, n: Int) {
  require n > 0, 0 <= s <= n, 0 <= t <= n, are_apart(a, b)
  claim not meet_at(a, b, s, t, n)

  if meet_at(a, b, s, t, n) {
    meeting_is_between_ends(a, b, s, t, n)
    meeting_is_between_ends(b, a, t, s, n)
  }
}

// Two segments in a row that don't fold back meet only at their joint.
pub proof fn joints_meet_once(a: Segment, next: Point, s: Int, t: Int, n: Int) {
  require n > 0, 0 <= s <= n, 0 <= t <= n, not folds_back(a, next)
  require meet_at(a, Segment { start: a.end, end: next }, s, t, n)
  claim s == n or a.start == a.end

  (ax, ay) = (a.start.x - a.end.x, a.start.y - a.end.y)
  (bx, by) = (next.x - a.end.x, next.y - a.end.y)
  if s < n { same_direction(ax, ay, bx, by, n - s, t) }
}

// A triangle is made of the blends of its corners, and `is_outside` is false for all of those.
pub proof fn blends_are_never_outside(point: Point, triangle: Triangle, r: Int, s: Int, t: Int) {
  require r >= 0, s >= 0, t >= 0, r + s + t > 0
  require point.x * (r + s + t) == triangle.a.x * r + triangle.b.x * s + triangle.c.x * t
  require point.y * (r + s + t) == triangle.a.y * r + triangle.b.y * s + triangle.c.y * t
  claim not is_outside(point, triangle)

  Triangle { a, b, c } = triangle
  blend_is_not_beyond(point.x, a.x, b.x, c.x, r, s, t)
  blend_is_not_beyond(point.y, a.y, b.y, c.y, r, s, t)

  // Each side and the point make a share of the whole triangle, so none has the opposite sign.
  whole = side(Segment { start: a, end: b }, c)
  prove side(Segment { start: a, end: b }, point) * (r + s + t) == whole * t
  prove side(Segment { start: b, end: c }, point) * (r + s + t) == whole * r
  prove side(Segment { start: c, end: a }, point) * (r + s + t) == whole * s
}

proof fn blend_is_not_beyond(value: Int, a: Int, b: Int, c: Int, r: Int, s: Int, t: Int) {
  require r >= 0, s >= 0, t >= 0, r + s + t > 0, value * (r + s + t) == a * r + b * s + c * t
  claim not is_beyond(value, a, b, c)
}

proof fn meeting_is_between_ends(a: Segment, b: Segment, s: Int, t: Int, n: Int) {
  require n > 0, 0 <= s <= n, 0 <= t <= n, meet_at(a, b, s, t, n)
  claim not is_left_or_above(a, b) and not is_to_one_side(a, b)

  // The meeting place is in the box round each segment, so those boxes overlap.
  blend_is_between(a.start.x, a.end.x, s, n)
  blend_is_between(a.start.y, a.end.y, s, n)  // That's a's box.
  blend_is_between(b.start.x, b.end.x, t, n)  // The same goes for b,
  blend_is_between(b.start.y, b.end.y, t, n)  // both across and down.

  // It's also on b's line, so a's ends can't both be on one side of that.
  prove side(b, a.start) * (n - s) + side(b, a.end) * s == 0
  blend_is_between(side(b, a.start), side(b, a.end), s, n)
}

proof fn blend_is_between(from: Int, to: Int, s: Int, n: Int) {
  require 0 <= s <= n
  claim min(from, to) * n <= from * (n - s) + to * s <= max(from, to) * n
}

proof fn same_direction(ax: Int, ay: Int, bx: Int, by: Int, p: Int, q: Int) {
  require p > 0, q >= 0, ax * p == bx * q, ay * p == by * q
  claim (ax == 0 and ay == 0) or (ax * by == ay * bx and ax * bx + ay * by > 0)
}
