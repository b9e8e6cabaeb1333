// What has to stay true of lines when points are left out of them, and the check that decides it.
import ./atlas { Atlas, Piece }
import ./drawing { edge_shortfall, line_gap, shortfall, wall_gap }
import ./geometry {
  Point, Segment, Triangle, are_apart, folds_back, is_outside, side, squared_distance,
}
import ./grid { Area, Margin }
import ./outline { Outline, Role, carries_on, following, never_cross }
import ./ruler { Ruler, share_a_bend }
import ./sides { corner, is_outside_fan, shortcuts_keep_side, travel_keeps_side, winding }

part proofs/fidelity

// A path strays by less than this, which is 0.1 mm.
pub const leeway = 10

// A path's `stops` are the positions in the full outline that it goes through. A loop's last stop
// is just past its end.
pub data Thinning { paths: List<Outline>, stops: List<List<Size>> }

pub fn Thinning.of_nothing(full: [Outline]) -> Thinning {
  claim result.paths == full and follows(result, full) and keeps_clearance(result, full)

  Thinning {
    paths: full,
    stops: full.map(outline => List.filled_by(outline.segment_count() + 1, i => i)),
  }
}

// Each path goes from the full outline's start to its end, through some of its points in order.
pub spec fn follows(thinning: Thinning, full: [Outline]) -> Bool {
  thinning.paths.size == full.size
    and thinning.stops.size == full.size
    and every line, path in thinning.paths {
      stops = thinning.stops[line]
      has_same_ends(path, stops, full[line]) and every i in 0..path.segment_count() {
        stands_for(path.segment(i), full[line], stops[i], stops[i + 1])
      }
    }
}

fn has_same_ends(path: Outline, stops: [Size], full: Outline) -> Bool {
  path.role == full.role
    and path.is_closed == full.is_closed
    and stops.size == path.segment_count() + 1
    and stops[0] == 0
    and stops[stops.size - 1] == full.segment_count()
}

// Every point of a stretch is within 0.1 mm of the segment that takes its place, so all of it is.
// The stretch runs from one end of that segment to the other, so the reverse holds too.
spec fn stands_for(chord: Segment, full: Outline, from: Size, to: Size) -> Bool {
  from < to <= full.segment_count()
    and chord.start == full.segment(from).start
    and chord.end == full.segment(to - 1).end
    and every k in from + 1..to { squared_distance(full.points[k], chord) < 10 * 10 }
}

// Each segment either lies exactly where the full outline does, or has all the clearance that
// growth would have to leave it.
pub spec fn keeps_clearance(thinning: Thinning, full: [Outline]) -> Bool {
  require follows(thinning, full)

  every line, path in thinning.paths {
    every i in 0..path.segment_count() {
      stops = thinning.stops[line]
      is_in_line(path.segment(i), full[line], stops[i], stops[i + 1])
        or has_clearance(thinning.paths, line, i)
    }
  }
}

spec fn is_in_line(chord: Segment, full: Outline, from: Size, to: Size) -> Bool {
  to <= full.points.size and every k in from + 1..to { side(chord, full.points[k]) == 0 }
}

spec fn has_clearance(paths: [Outline], a: Size, i: Size) -> Bool {
  require a < paths.size, i < paths[a].segment_count()

  (role, chord) = (paths[a].role, paths[a].segment(i))
  (role == :wall or (is_well_inside(chord.start) and is_well_inside(chord.end)))
    and every b, other in paths {
      every j in 0..other.segment_count() {
        gap: Margin = if role != other.role { 160 } else { 80 }
        (role == :wall and other.role == :wall)
          or (a == b and share_a_bend(other, i, j))
          or shortfall(chord, other.segment(j), gap) == 0
      }
    }
}

spec fn is_well_inside(point: Point) -> Bool {
  160 <= point.x <= 19_840 and 160 <= point.y <= 19_840
}

// Every point of a path is on the side of each other loop that its outline started on.
pub spec fn stays_on_its_side(paths: [Outline], full: [Outline]) -> Bool {
  require paths.size == full.size

  every ring, around in full {
    every line, outline in full {
      if around.is_closed and line != ring and outline.segment_count() > 0 {
        every point in paths[line].points {
          winding(paths[ring].points, point) == winding(around.points, outline.points[0])
        }
      }
    }
  }
}

pub fn passes_check(thinning: Thinning, full: [Outline]) -> Bool {
  claim if result {
    follows(thinning, full)
      and never_cross(thinning.paths)
      and keeps_clearance(thinning, full)
      and stays_on_its_side(thinning.paths, full)
  }

  Thinning { paths, stops } = thinning
  if paths.size != full.size or stops.size != full.size { return false }
  atlas = Atlas(paths)
  for line, outline in full {
    if not check_path(paths, atlas, line, stops[line], outline) { return false }
  }

  proof sound_paths_are_faithful(thinning, full)
  true
}

fn check_path(paths: [Outline], atlas: Atlas, line: Size, stops: [Size], full: Outline) -> Bool {
  proved require line < paths.size, atlas.has_all_of(paths)
  claim if result { is_sound_path(paths, line, stops, full) }

  path = paths[line]
  if not has_same_ends(path, stops, full) { return false }
  ruler = Ruler(path)
  for position in 0..path.segment_count() {
    (chord, from, to) = (path.segment(position), stops[position], stops[position + 1])
    if not (from < to <= full.segment_count()) { return false }
    skipped = full.points[from + 1..to]
    passes = chord == Segment { start: full.segment(from).start, end: full.segment(to - 1).end }
      and skipped.all(point => squared_distance(point, chord) < leeway * leeway)
      and crosses_nothing(paths, atlas, line, position)
      and (skipped.all(point => side(chord, point) == 0)
        or clears_everything(paths, atlas, ruler, line, position))
      and (not path.is_closed or sweeps_no_start(paths, atlas, line, full.points, from, to))
    if not passes { return false }
  }

  true
}

fn crosses_nothing(paths: [Outline], atlas: Atlas, line: Size, position: Size) -> Bool {
  proved require line < paths.size, position < paths[line].segment_count(), atlas.has_all_of(paths)
  claim if result { is_uncrossed(paths, line, position) }

  (path, chord) = (paths[line], paths[line].segment(position))
  atlas.all(Area.around(chord, 0), other => {
    are_apart(chord, other.segment)
      or (other.line == line
        and (other.position == position
          or leads_on(path, position, other.position)
          or leads_on(path, other.position, position)))
  })
}

fn leads_on(path: Outline, from: Size, to: Size) -> Bool {
  to == following(from, path.points.size, path.is_closed)
    and not folds_back(path.segment(from), path.segment(to).end)
}

fn clears_everything(
  paths: [Outline],
  atlas: Atlas,
  ruler: Ruler,
  line: Size,
  position: Size,
) -> Bool {
  proved require line < paths.size, position < paths[line].segment_count(), atlas.has_all_of(paths)
  proved require ruler.measures(paths[line])
  claim if result { has_clearance(paths, line, position) }

  (role, chord) = (paths[line].role, paths[line].segment(position))
  (role == :wall or is_off_edge(chord)) and atlas.all(Area.around(chord, wall_gap), other => {
    (other.line == line and ruler.are_near_along(position, other.position))
      or shortfall(chord, other.segment, gap_for(role, paths[other.line].role)) == 0
  })
}

pub table gap_for(a: Role, b: Role) -> Margin {
  :wall   | :wall   => 0
  :living | :living => line_gap
  _       | _       => wall_gap
}

pub fn is_off_edge(segment: Segment) -> Bool {
  [segment.start, segment.end].all(end => edge_shortfall(end.x) == 0 and edge_shortfall(end.y) == 0)
}

// Whether no other path starts in the sliver that's cut off a loop, between two of its corners.
fn sweeps_no_start(
  paths: [Outline],
  atlas: Atlas,
  line: Size,
  corners: [Point],
  from: Size,
  to: Size,
) -> Bool {
  proved require from < to <= corners.size, atlas.has_all_of(paths)
  claim if result { spares_starts(paths, line, corners, from, to) }

  if to == from + 1 { return true }
  area = Area.around(Segment { start: corners[from], end: corner_at(corners, to) }, leeway)
  corners[from + 1..to].all(point => not area.misses(point, point)) and atlas.all(area, other => {
    other.line == line or other.position > 0 or misses_fan(other.segment.start, corners, from, to)
  })
}

fn corner_at(corners: [Point], position: Size) -> Point {
  corners[if position == corners.size { 0 } else { position }]
}

fn misses_fan(point: Point, corners: [Point], from: Size, to: Size) -> Bool {
  proved require from < to <= corners.size
  claim result == is_outside_fan(point, corners, from, to)

  for k in from + 1..to {
    blade = Triangle { a: corners[from], b: corners[k], c: corner_at(corners, k + 1) }
    if not is_outside(point, blade) { return false }
  }

  true
}
