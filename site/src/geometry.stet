// Places on the sheet, and exact tests for whether two straight pieces of line touch.
//
// Coordinates are whole numbers, so no test here depends on rounding.

pub const units_per_mm = 100
pub const sheet_mm = 200
pub const sheet_size = sheet_mm * units_per_mm

pub type Coordinate = Int where 0 <= it <= sheet_size

// y points down.
pub data Point { x: Coordinate, y: Coordinate }
pub data Segment { start: Point, end: Point }

// Which side of the segment's line the point is on, as a sign. It's 0 on the line itself.
fn side(segment: Segment, point: Point) -> Int {
  (start, end) = (segment.start, segment.end)
  (end.x - start.x) * (point.y - start.y) - (end.y - start.y) * (point.x - start.x)
}

fn is_to_one_side(a: Segment, b: Segment) -> Bool {
  (first, second) = (side(b, a.start), side(b, a.end))
  (first > 0 and second > 0) or (first < 0 and second < 0)
}

fn is_left_or_above(a: Segment, b: Segment) -> Bool {
  max(a.start.x, a.end.x) < min(b.start.x, b.end.x)
    or max(a.start.y, a.end.y) < min(b.start.y, b.end.y)
}

// Whether two segments have no point in common, not even an end.
pub fn are_apart(a: Segment, b: Segment) -> Bool {
  is_left_or_above(a, b) or is_left_or_above(b, a) or is_to_one_side(a, b) or is_to_one_side(b, a)
}

// Whether a line that runs along `segment` and then on to `next` doubles back over itself.
pub fn folds_back(segment: Segment, next: Point) -> Bool {
  (start, end) = (segment.start, segment.end)
  side(segment, next) == 0
    and (start.x - end.x) * (next.x - end.x) + (start.y - end.y) * (next.y - end.y) > 0
}

// Whether going `s` parts in `n` along `a` leads to the same place as `t` parts along `b`.
spec fn meet_at(a: Segment, b: Segment, s: Int, t: Int, n: Int) -> Bool {
  a.start.x * (n - s) + a.end.x * s == b.start.x * (n - t) + b.end.x * t
    and a.start.y * (n - s) + a.end.y * s == b.start.y * (n - t) + b.end.y * t
}

// Every other claim about crossing relies on `are_apart`, so this ties it to what touching means.
pub proof fn apart_segments_never_meet(a: Segment, b: Segment, s: Int, t: Int, n: Int) {
  require n > 0, 0 <= s <= n, 0 <= t <= n, are_apart(a, b)
  claim not meet_at(a, b, s, t, n)

  if meet_at(a, b, s, t, n) {
    meeting_is_between_ends(a, b, s, t, n)
    meeting_is_between_ends(b, a, t, s, n)
  }
}

// Two segments in a row that don't fold back meet only at their joint.
pub proof fn joints_meet_once(a: Segment, next: Point, s: Int, t: Int, n: Int) {
  require n > 0, 0 <= s <= n, 0 <= t <= n, not folds_back(a, next)
  require meet_at(a, Segment { start: a.end, end: next }, s, t, n)
  claim s == n or a.start == a.end

  (ax, ay) = (a.start.x - a.end.x, a.start.y - a.end.y)
  (bx, by) = (next.x - a.end.x, next.y - a.end.y)
  if s < n { same_direction(ax, ay, bx, by, n - s, t) }
}

proof fn meeting_is_between_ends(a: Segment, b: Segment, s: Int, t: Int, n: Int) {
  require n > 0, 0 <= s <= n, 0 <= t <= n, meet_at(a, b, s, t, n)
  claim not is_left_or_above(a, b) and not is_to_one_side(a, b)

  // The meeting place is in the box round each segment, so those boxes overlap.
  blend_is_between(a.start.x, a.end.x, s, n)
  blend_is_between(a.start.y, a.end.y, s, n)
  blend_is_between(b.start.x, b.end.x, t, n)
  blend_is_between(b.start.y, b.end.y, t, n)

  // It's also on b's line, so a's ends can't both be on one side of that.
  prove side(b, a.start) * (n - s) + side(b, a.end) * s == 0
  blend_is_between(side(b, a.start), side(b, a.end), s, n)
}

proof fn blend_is_between(from: Int, to: Int, s: Int, n: Int) {
  require 0 <= s <= n
  claim min(from, to) * n <= from * (n - s) + to * s <= max(from, to) * n
}

proof fn same_direction(ax: Int, ay: Int, bx: Int, by: Int, p: Int, q: Int) {
  require p > 0, q >= 0, ax * p == bx * q, ay * p == by * q
  claim (ax == 0 and ay == 0) or (ax * by == ay * bx and ax * bx + ay * by > 0)
}
