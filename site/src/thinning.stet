// Leaves out the points that a pen doesn't need.
//
// Only a stretch with clearance to spare may stray, so no gap ends up narrower than growth keeps
// it. Any other stretch loses just the points that are exactly in line, and so stays where it was.
import ./atlas { Atlas }
import ./drawing { shortfall, wall_gap }
import ./fidelity {
  Thinning, gap_for, follows, is_off_edge, keeps_clearance, leeway, passes_check,
  paths_are_all_on_one_side, stays_on_its_side,
}
import ./geometry { Point, Segment, side, squared_distance }
import ./grid { Area, Margin }
import ./outline { Outline, never_cross }
import ./ruler { Ruler }

// Two stretches may stray toward each other, and still mustn't touch.
const spare_clearance = 2 * leeway + 1

// The check always passes, unless the proposal has a bug. Every point is then kept.
pub fn thinned(full: [Outline]) -> Thinning {
  proved require never_cross(full)
  claim follows(result, full) and never_cross(result.paths) and keeps_clearance(result, full)
  claim stays_on_its_side(result.paths, full)

  thinning = proposal(full)
  if passes_check(thinning, full) { return thinning }
  proof paths_are_all_on_one_side(full)
  Thinning.of_nothing(full)
}

fn proposal(full: [Outline]) -> Thinning {
  atlas = Atlas(full)
  stops =
    List.filled_by(full.size, line => stops_along(full[line], free_to_stray(full, atlas, line)))
  Thinning { paths: List.filled_by(full.size, line => through(full[line], stops[line])), stops }
}

fn through(outline: Outline, stops: [Size]) -> Outline {
  count = if outline.is_closed { stops.size - 1 } else { stops.size }
  Outline { ..outline, points: stops[..count].map(stop => outline.points[stop]) }
}

// Each segment goes on for as long as it can.
fn stops_along(outline: Outline, can_stray: [Bool]) -> List<Size> {
  var stops: List<Size> = [0]
  for to in 2..=outline.segment_count() {
    from = stops[stops.size - 1]
    chord = Segment { start: outline.points[from], end: outline.segment(to - 1).end }
    skipped = outline.points[from + 1..to]
    can_skip = if can_stray[from..to].has(false) {
      skipped.all(point => side(chord, point) == 0)
    } else {
      skipped.all(point => squared_distance(point, chord) < leeway * leeway)
    }

    if not can_skip { stops.push(to - 1) }
  }

  stops.push(outline.segment_count())
  stops
}

// Which of a line's segments have clearance to spare.
fn free_to_stray(full: [Outline], atlas: Atlas, line: Size) -> List<Bool> {
  (outline, ruler) = (full[line], Ruler(full[line]))
  List.filled_by(outline.segment_count(), position => {
    segment = outline.segment(position)
    (outline.role == :wall or is_off_edge(segment))
      and atlas.all(Area.around(segment, wall_gap + spare_clearance), other => {
        is_same_bend = other.line == line and ruler.are_in_one_bend(position, other.position)
        gap: Margin = if is_same_bend { 0 } else { gap_for(outline.role, full[other.line].role) }
        if gap > 0 {
          return shortfall(segment, other.segment, gap + spare_clearance) == 0
        }

        ends_keep_off(segment, other.segment) and ends_keep_off(other.segment, segment)
      })
  })
}

// It lets off an end that the two segments share.
fn ends_keep_off(a: Segment, b: Segment) -> Bool {
  [a.start, a.end].all(end => {
    end == b.start or end == b.end or squared_distance(end, b) >= spare_clearance * spare_clearance
  })
}
