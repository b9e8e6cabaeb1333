// What the check in fidelity.stet finds of each segment, and why that's enough.
part of fidelity

spec fn is_sound_path(paths: [Outline], line: Size, stops: [Size], full: Outline) -> Bool {
  line < paths.size
    and has_same_ends(paths[line], stops, full)
    and every i in 0..paths[line].segment_count() {
      is_sound(paths, line, i, full, stops[i], stops[i + 1])
    }
}

spec fn is_sound(
  paths: [Outline],
  line: Size,
  i: Size,
  full: Outline,
  from: Size,
  to: Size,
) -> Bool {
  require line < paths.size, i < paths[line].segment_count()

  chord = paths[line].segment(i)
  stands_for(chord, full, from, to)
    and is_uncrossed(paths, line, i)
    and (is_in_line(chord, full, from, to) or has_clearance(paths, line, i))
    and (not full.is_closed or spares_starts(paths, line, full.points, from, to))
}

spec fn is_uncrossed(paths: [Outline], a: Size, i: Size) -> Bool {
  require a < paths.size, i < paths[a].segment_count()

  every b, other in paths {
    every j in 0..other.segment_count() {
      are_apart(paths[a].segment(i), other.segment(j))
        or (a == b and (i == j or carries_on(paths[a], i, j) or carries_on(paths[a], j, i)))
    }
  }
}

spec fn spares_starts(
  paths: [Outline],
  ring: Size,
  corners: [Point],
  from: Size,
  to: Size,
) -> Bool {
  every line, path in paths {
    if line != ring and path.segment_count() > 0 {
      is_outside_fan(path.points[0], corners, from, to)
    }
  }
}

proof fn sound_paths_are_faithful(thinning: Thinning, full: [Outline]) {
  spec paths = thinning.paths

  require paths.size == full.size, thinning.stops.size == full.size
  require every line, outline in full { is_sound_path(paths, line, thinning.stops[line], outline) }

  claim follows(thinning, full) and never_cross(paths) and keeps_clearance(thinning, full)
  claim stays_on_its_side(paths, full)

  prove never_cross(paths)
  prove every ring, around in full {
    every line, outline in full {
      if around.is_closed and line != ring and outline.segment_count() > 0 {
        winding(paths[ring].points, paths[line].points[0])
          == winding(around.points, outline.points[0])
      }
    }
  } by {
    start_keeps_side(paths, ring, thinning.stops[ring], around, line)
  }

  paths_are_all_on_one_side(paths)
}

proof fn start_keeps_side(paths: [Outline], ring: Size, stops: [Size], full: Outline, line: Size) {
  require is_sound_path(paths, ring, stops, full), full.is_closed
  require line < paths.size, line != ring, paths[line].segment_count() > 0
  claim winding(paths[ring].points, paths[line].points[0])
    == winding(full.points, paths[line].points[0])

  shortcuts_keep_side(full.points, paths[ring].points, stops, paths[line].points[0])
}

pub proof fn paths_are_all_on_one_side(paths: [Outline]) {
  require never_cross(paths)
  claim every ring, around in paths {
    every line, path in paths {
      every position, point in path.points {
        if around.is_closed and line != ring {
          winding(around.points, point) == winding(around.points, path.points[0])
        }
      }
    }
  } by {
    same_side_so_far(paths, ring, line, position)
  }
}

proof fn same_side_so_far(paths: [Outline], ring: Size, line: Size, position: Size) {
  require never_cross(paths), ring < paths.size, line < paths.size, line != ring
  require paths[ring].is_closed, position < paths[line].points.size

  spec (corners, points) = (paths[ring].points, paths[line].points)
  claim winding(corners, points[position]) == winding(corners, points[0])

  if position > 0 {
    same_side_so_far(paths, ring, line, position - 1)
    travel_keeps_side(corners, points[position - 1], points[position])
  }
}
