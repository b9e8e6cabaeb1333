import random
import ./garden { Brush, Garden, Sweep }
import ./garden_steps { dab, grow_until_full, is_still_growing, planted }
import ./outline { Outline }
import ./plot
import ./shape_samples { box_wall, mm, path_of, ring, stroke }
import ./slow_model {
  Path, distance_between, gap_between, gap_between_far_parts, gap_in_bends, gap_to_edge, gap_within,
  paths_in_svg,
}
import ./vector { Vector }

// The lines come first, and then the walls.
fn plotted(garden: Garden) -> List<Path> { paths_in_svg(plot.svg(garden.drawing, true)) }

// The same paths before any point is left out.
fn in_full(garden: Garden) -> List<Path> {
  plot.smoothed(garden.drawing).sorted_by(outline => outline.role == :wall).map(path_of)
}

test "wider folds don't press two lines together, or against a fixed stretch or the wall" {
  set_time_limit(120s)
  var garden = planted(
    [
      box_wall(mm(70.0, 70.0), mm(130.0, 130.0)),
      stroke([mm(81.0, 100.0), mm(89.0, 100.0)]),
      ring(mm(115.0, 100.0), 300.0),
    ],
    reach: 360,
  )
  grow_until_full(edit garden)
  expect garden.brush(:fix, dab(mm(115.0, 100.0), 1500.0))
  before = garden.drawing
  garden.set_reach(1000)
  grow_until_full(edit garden)

  for id, is_fixed in before.is_fixed {
    expect not is_fixed or garden.drawing.at(id) == before.at(id)
  }

  [line, ring, wall] = plotted(garden)[..] else panic("it has three paths")
  expect gap_between(line, ring) >= 80.0
  expect gap_between(line, wall) >= 80.0 and gap_between(ring, wall) >= 80.0
  expect gap_between_far_parts(line) >= 80.0 and gap_between_far_parts(ring) >= 80.0
  expect in_full(garden)[..2].all(path => gap_within(path) >= 80.0)
}

test "wider folds don't press a line with no parcel onto the edge of the sheet" {
  set_time_limit(120s)
  var garden = planted([stroke([mm(96.0, 100.0), mm(104.0, 100.0)])], reach: 360)
  grow_until_full(edit garden)
  garden.set_reach(1000)
  grow_until_full(edit garden)
  expect gap_to_edge(plotted(garden)[0]) >= 80.0
}

test "a line that's drawn close to a wall gets no nearer to it, and still fills the parcel" {
  set_time_limit(120s)
  var garden = planted(
    [box_wall(mm(70.0, 70.0), mm(130.0, 130.0)), stroke([mm(90.0, 70.3), mm(110.0, 70.3)])],
    reach: 640,
  )
  while is_still_growing(garden) {
    if garden.age < 50 or garden.age % 50 == 0 {
      expect gap_between(plotted(garden)[0], plotted(garden)[1]) >= 30.0
    }

    garden.step()
  }

  expect garden.drawing.outlines()[1].length() > 50_000.0
}

test "a line that's drawn tight in a corner gets out, and fills the parcel" {
  set_time_limit(120s)
  (reach, start) = (each(360, 640, 1000), each(mm(70.3, 70.3), mm(70.1, 71.2), mm(71.2, 70.1)))
  var garden = planted(
    [box_wall(mm(70.0, 70.0), mm(100.0, 100.0)), stroke([start, start + mm(8.0, 0.0)])],
    reach: reach,
  )
  grow_until_full(edit garden)
  points = plotted(garden)[0].points
  for (x, y) in [(7500, 9500), (9500, 9500), (9500, 7500)] {
    expect points.any(point => (point.x - x).abs() + (point.y - y).abs() < reach)
  }
}

test "growth ends though a link has room to grow, if it's held too near a wall to divide" {
  var garden = planted(
    [box_wall(mm(70.0, 70.0), mm(130.0, 130.0)), stroke([mm(100.0, 72.5), mm(100.0, 71.5)])],
    reach: 360,
  )
  expect garden.brush(:fix, dab(mm(100.0, 70.0), 200.0))
  grow_until_full(edit garden)
  expect not garden.buds[garden.drawing.lines[1].ids[0]].is_crowded
}

// The narrowest place between each two paths, within each, and between each and the sheet's edge.
fn gaps(paths: [Path], within: fn(Path) -> F64) -> List<F64> {
  var found = List<F64>()
  for i, path in paths {
    found.extend([within(path), gap_to_edge(path)])
    for other in paths[..i] { found.push(gap_between(path, other)) }
  }

  found
}

// These are in the sheet's top left corner, and half of them are within 1 mm of a wall or the edge.
fn any_place(edit rng: random.Rng) -> Vector {
  (along, across) =
    (24.0 * rng.float(), if rng.chance(0.5) { rng.float() } else { 24.0 * rng.float() })
  if rng.chance(0.5) { mm(along, across) } else { mm(24.0 - across, along) }
}

// A shape that would touch another is refused, and then this does nothing.
fn do_anything(edit garden: Garden, edit rng: random.Rng) {
  (a, b) = (any_place(edit rng), any_place(edit rng))
  match rng.below(8) {
    0 => _ = garden.plant(stroke([a, b]))
    1 => _ = garden.plant(stroke([a, b, a + mm(rng.float(), rng.float()) * 3.0]))
    2 => _ = garden.plant(ring(a * 0.5 + mm(4.0, 4.0), 300.0))
    3 => _ = garden.plant(box_wall(a, a + mm(5.0, 5.0)))
    4 | 5 => _ = garden.brush(Brush.all[rng.below(3)], Sweep { from: a, to: b, radius: 400.0 })
    else => garden.set_reach([360, 640, 1000][rng.below(3)])
  }
}

test "whatever is drawn or done, growth makes no narrow place, narrows none, and ends" {
  set_time_limit(120s)
  var rng = random.new(each(0..12))

  // A parcel, or else a pen between two walls and two edges of the sheet.
  walls: List<Outline> = if rng.chance(0.5) {
    [box_wall(mm(0.0, 0.0), mm(24.0, 24.0))]
  } else {
    [box_wall(mm(24.0, 0.0), mm(29.0, 29.0)), box_wall(mm(0.0, 24.0), mm(23.5, 29.0))]
  }

  var garden = planted(walls, reach: 360)
  for turn in 0..20 {
    do_anything(edit garden, edit rng)
    if turn < 6 { continue }
    for steps in [1, 4, 15, 100] {
      // A tight bend that was drawn is a narrow place too, even before there's 5 mm of line in it.
      before = gaps(in_full(garden), path => gap_in_bends(path))
      for _ in 0..steps { garden.step() }

      // Growth rounds the square of a gap to a whole number.
      in_file = gaps(plotted(garden), path => gap_between_far_parts(path))
      for i, full_gap in gaps(in_full(garden), path => gap_within(path)) {
        gap = min(full_gap, in_file[i])
        expect gap >= 80.0 or gap * gap > before[i] * before[i] - 1.0
      }
    }
  }

  grow_until_full(edit garden)
}

type Nearby = Int where 1000 <= it <= 1300

test "a gap is measured as the slow model measures it" (xs: [Nearby; 4], ys: [Nearby; 4]) {
  [a, b, c, d] =
    List.filled_by(4, i => Point { x: xs[i], y: ys[i] })[..] else panic("there are four")
  plain = distance_between(a, b, c, d)
  if plain == 0.0 { return }
  for gap in [80, 160] {
    found = shortfall(Segment { start: a, end: b }, Segment { start: c, end: d }, gap)
    expect F64(found).is_near(max(F64(gap * gap) - plain * plain, 0.0) + 0.5, 0.5001)
  }
}
