// Leaves out the points that a pen doesn't need.
//
// Only a stretch with room to spare may stray, so no gap ends up narrower than growth keeps it. Any
// other stretch loses just the points that are exactly in line, and so stays where it was.
import ./atlas { Atlas, Piece }
import ./drawing { edge_shortfall, line_gap, shortfall, wall_gap }
import ./geometry { Point, Segment, side, squared_distance, squared_length }
import ./grid { Area, Margin }
import ./outline { Outline, Role }

// A path strays by less than this, which is 0.1 mm.
const leeway = 10

// Two stretches may stray toward each other, and still mustn't touch.
const spare_room = 2 * leeway + 1

// Parts of a line that are within 5 mm along it needn't keep clear of each other.
const longest_bend = 500

pub fn thinned(full: [Outline]) -> List<Outline> {
  atlas = Atlas(full)
  List.filled_by(full.size, line => {
    stops = stops_along(full[line], free_to_stray(full, atlas, line))
    through(full[line], stops)
  })
}

// `stops` has the positions that a path goes through. A loop's last is just past its end.
fn through(outline: Outline, stops: [Size]) -> Outline {
  count = if outline.is_closed { stops.size - 1 } else { stops.size }
  Outline { ..outline, points: stops[..count].map(stop => outline.points[stop]) }
}

// Each segment goes on for as long as it can.
fn stops_along(outline: Outline, can_stray: [Bool]) -> List<Size> {
  var stops: List<Size> = [0]
  for to in 2..=outline.segment_count() {
    from = stops[stops.size - 1]
    chord = Segment { start: outline.points[from], end: outline.segment(to - 1).end }
    skipped = outline.points[from + 1..to]
    can_skip = if can_stray[from..to].has(false) {
      skipped.all(point => side(chord, point) == 0)
    } else {
      skipped.all(point => squared_distance(point, chord) < leeway * leeway)
    }

    if not can_skip { stops.push(to - 1) }
  }

  stops.push(outline.segment_count())
  stops
}

// Which of a line's segments have room to spare.
fn free_to_stray(full: [Outline], atlas: Atlas, line: Size) -> List<Bool> {
  (outline, ruler) = (full[line], Ruler(full[line]))
  List.filled_by(outline.segment_count(), position => {
    segment = outline.segment(position)
    (outline.role == :wall or (is_off_edge(segment.start) and is_off_edge(segment.end)))
      and atlas.all(Area.around(segment, wall_gap + spare_room), other => {
        is_same_bend = other.line == line and ruler.are_in_one_bend(position, other.position)
        gap: Margin = if is_same_bend { 0 } else { gap_for(outline.role, full[other.line].role) }
        if gap > 0 {
          return shortfall(segment, other.segment, gap + spare_room) == 0
        }

        ends_keep_off(segment, other.segment) and ends_keep_off(other.segment, segment)
      })
  })
}

table gap_for(a: Role, b: Role) -> Margin {
  :wall   | :wall   => 0
  :living | :living => line_gap
  _       | _       => wall_gap
}

fn is_off_edge(point: Point) -> Bool {
  edge_shortfall(point.x) == 0 and edge_shortfall(point.y) == 0
}

// It lets off an end that the two segments share.
fn ends_keep_off(a: Segment, b: Segment) -> Bool {
  [a.start, a.end].all(end => {
    end == b.start or end == b.end or squared_distance(end, b) >= spare_room * spare_room
  })
}

// `walked` is how far along a line each of its segments starts, and then its whole length.
data Ruler { walked: List<Int>, is_closed: Bool }

// Each segment's length is rounded up.
fn Ruler.new(outline: Outline) -> Ruler {
  var walked: List<Int> = [0]
  for i in 0..outline.segment_count() {
    walked.push(walked[i] + squared_length(outline.segment(i)).isqrt() + 1)
  }

  Ruler { walked, is_closed: outline.is_closed }
}

fn Ruler.are_in_one_bend(self, a: Size, b: Size) -> Bool {
  (first, last, whole) = (min(a, b), max(a, b), @walked[@walked.size - 1])
  @walked[last + 1] - @walked[first] <= longest_bend
    or (@is_closed and whole - @walked[last] + @walked[first + 1] <= longest_bend)
}
