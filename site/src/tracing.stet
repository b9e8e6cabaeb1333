// The subpaths that an SVG's shapes come to, as straight pieces and cubic curves. A file can have
// millions, so they're all kept in the same flat lists.
import math { pi, tau }
import ./transform { Transform }
import ./vector { Vector }

// Beyond this, the sums that place a shape could overflow.
const furthest = 1e100

// Where a subpath's points are in the lists. `end` is just past its last.
pub data Subpath { first: Size, end: Size, is_closed: Bool }

pub data Bounds { low: Vector, high: Vector }

pub fn Bounds.size(self) -> Vector { @high - @low }

pub fn Bounds.including(self, other: Bounds) -> Bounds {
  Bounds {
    low: Vector { x: min(@low.x, other.low.x), y: min(@low.y, other.low.y) },
    high: Vector { x: max(@high.x, other.high.x), y: max(@high.y, other.high.y) },
  }
}

// A curve has two handles before the point that it ends at. The pen is in the shape's own
// coordinates, and the lists are in the page's.
pub type Tracing {
  pub readonly subpaths: List<Subpath> = [],
  pub readonly pen: Vector = Vector {},
  xs: List<F64> = [],
  ys: List<F64> = [],
  is_handle: List<Bool> = [],
  to_page: Transform = Transform {},
  start: Vector = Vector {},
  is_pen_down: Bool = false,
}

pub fn Tracing.new() -> Tracing { Tracing {} }

// Adds all that `draw` draws. If that returns false, or goes out of range, this adds nothing.
pub fn Tracing.add_shape(edit self, to_page: Transform, draw: fn(edit Tracing) -> Bool) -> Bool {
  (subpath_count, point_count) = (@subpaths.size, @xs.size)
  @to_page = to_page
  @move_to(Vector {})
  if draw(edit self) and @is_in_range(point_count) { return true }
  @subpaths.truncate(subpath_count)
  @xs.truncate(point_count)
  @ys.truncate(point_count)
  @is_handle.truncate(point_count)
  false
}

fn Tracing.is_in_range(self, first: Size) -> Bool {
  @xs[first..].all(x => x.abs() < furthest) and @ys[first..].all(y => y.abs() < furthest)
}

pub fn Tracing.move_to(edit self, place: Vector) {
  (@pen, @start, @is_pen_down) = (place, place, false)
}

pub fn Tracing.line_to(edit self, place: Vector) {
  @draw(place, false)
  @pen = place
}

pub fn Tracing.curve_to(edit self, first: Vector, second: Vector, place: Vector) {
  @draw(first, true)
  @draw(second, true)
  @line_to(place)
}

pub fn Tracing.close(edit self) {
  if @is_pen_down { @subpaths[@subpaths.size - 1].is_closed = true }
  @move_to(@start)
}

fn Tracing.draw(edit self, place: Vector, is_handle: Bool) {
  if not @is_pen_down {
    @is_pen_down = true
    @subpaths.push(Subpath { first: @xs.size, end: @xs.size, is_closed: false })
    @draw(@start, false)
  }

  on_page = @to_page.apply(place)
  @xs.push(on_page.x)
  @ys.push(on_page.y)
  @is_handle.push(is_handle)
  @subpaths[@subpaths.size - 1].end = @xs.size
}

pub data Arc { radii: Vector, tilt: F64 = 0.0, is_large: Bool = false, is_clockwise: Bool = true }

// It's drawn as curves of at most 60°, which stray by one part in 40,000 of the radius.
pub fn Tracing.arc_to(edit self, arc: Arc, place: Vector) {
  if place == @pen { return }
  (wide, tall) = (arc.radii.x.abs(), arc.radii.y.abs())
  if wide == 0.0 or tall == 0.0 { return @line_to(place) }

  // Seen so that the ellipse is a circle of radius 1, with the chord's middle at the origin, the
  // pen is at `half`. Radii that are too short to reach are stretched until they do.
  untilted = Transform.turn(-arc.tilt).apply((@pen - place) * 0.5)
  unstretched = Vector { x: untilted.x / wide, y: untilted.y / tall }
  stretch = max(unstretched.length(), 1.0)
  half = unstretched / stretch
  to_shape = Transform.shift((@pen + place) * 0.5)
    .after(Transform.turn(arc.tilt))
    .after(Transform.scale(wide * stretch, tall * stretch))
  sine = min(half.length(), 1.0)
  side = if arc.is_large == arc.is_clockwise { 1.0 } else { -1.0 }
  center = half.turned() * (side * (1.0 - sine * sine).sqrt() / sine)
  angle = if arc.is_large { tau - 2.0 * sine.asin() } else { 2.0 * sine.asin() }

  pieces = (angle * 3.0 / pi).ceil().to_int_clamped(1, 6)
  piece = (if arc.is_clockwise { angle } else { -angle }) / F64(pieces)
  (turn, handle) = (Transform.turn(piece), (piece / 4.0).tan() * 4.0 / 3.0)
  var spoke = half - center
  for i in 1..=pieces {
    next = turn.apply(spoke)
    @curve_to(
      to_shape.apply(center + spoke + spoke.turned() * handle),
      to_shape.apply(center + next - next.turned() * handle),
      if i == pieces { place } else { to_shape.apply(center + next) },
    )

    spoke = next
  }
}

fn Tracing.at(self, index: Size) -> Vector { Vector { x: @xs[index], y: @ys[index] } }

pub fn Tracing.has_four_sides(self, subpath: Subpath) -> Bool {
  Subpath { first, end, is_closed } = subpath
  is_back = @at(end - 1) == @at(first)
  (if is_back { end - first == 5 } else { end - first == 4 and is_closed })
    and not @is_handle[first..end].has(true)
}

// Whether a place is inside a convex subpath, going by its points and handles.
pub fn Tracing.surrounds(self, subpath: Subpath, place: Vector) -> Bool {
  var least = 0.0, most = 0.0
  for i in subpath.first..subpath.end {
    next = @at(if i + 1 < subpath.end { i + 1 } else { subpath.first })
    side = (next - @at(i)).turned().dot(place - next)
    (least, most) = (min(least, side), max(most, side))
  }

  (least < 0.0) != (most > 0.0)
}

pub fn Tracing.bounds(self, subpath: Subpath) -> Bounds {
  ((left, right), (top, bottom)) = (@span(@xs, subpath), @span(@ys, subpath))
  Bounds { low: Vector { x: left, y: top }, high: Vector { x: right, y: bottom } }
}

// The least and the most that one coordinate comes to.
fn Tracing.span(self, values: [F64], subpath: Subpath) -> (F64, F64) {
  var low = values[subpath.first], high = values[subpath.first]
  for i in subpath.first + 1..subpath.end {
    if @is_handle[i] { continue }
    (low, high) = (min(low, values[i]), max(high, values[i]))
    if not @is_handle[i - 1] { continue }
    (p, q, r, s) = (values[i - 3], values[i - 2], values[i - 1], values[i])
    if low <= min(q, r) and max(q, r) <= high { continue }

    // The curve turns back where a·t² + 2b·t + c is 0.
    (a, b, c) = (s - p + 3.0 * (q - r), p - 2.0 * q + r, q - p)
    root = -b - (b * b - a * c).sqrt().copysign(b)
    for t in [root / a, c / root] {
      if 0.0 < t < 1.0 {
        (low, high) = (min(low, on_cubic(p, q, r, s, t)), max(high, on_cubic(p, q, r, s, t)))
      }
    }
  }

  (low, high)
}

fn on_cubic(p: F64, q: F64, r: F64, s: F64, t: F64) -> F64 {
  u = 1.0 - t
  u * u * (u * p + 3.0 * t * q) + t * t * (3.0 * u * r + t * s)
}

// The subpath on the sheet, as straight pieces that keep within 0.015 mm of it. Points that are
// within 0.01 mm of the one before are left out. It gives up if it's longer than `longest`.
pub fn Tracing.flattened(
  self,
  subpath: Subpath,
  to_sheet: Transform,
  longest: F64,
) -> List<Vector>? {
  var path: List<Vector> = [to_sheet.apply(@at(subpath.first))], length = 0.0
  for i in subpath.first + 1..subpath.end {
    if @is_handle[i] { continue }
    s = to_sheet.apply(@at(i))
    if @is_handle[i - 1] {
      (p, q, r) =
        (to_sheet.apply(@at(i - 3)), to_sheet.apply(@at(i - 2)), to_sheet.apply(@at(i - 1)))
      bend = max((p - q * 2.0 + r).length(), (q - r * 2.0 + s).length())

      // No curve that fits on the sheet needs as many as 1000.
      steps = (bend * 1.5).sqrt().ceil().to_int_clamped(1, 1000)
      for step in 1..steps {
        t = F64(step) / F64(steps)
        (x, y) = (on_cubic(p.x, q.x, r.x, s.x, t), on_cubic(p.y, q.y, r.y, s.y, t))
        length += lead_on(edit path, Vector { x, y })
      }
    }

    length += lead_on(edit path, s)
    if length > longest { return none }
  }

  path
}

// Returns how much longer that made the path.
fn lead_on(edit path: List<Vector>, place: Vector) -> F64 {
  stride = (place - path[path.size - 1]).length()
  if stride < 1.0 { return 0.0 }
  path.push(place)
  stride
}
