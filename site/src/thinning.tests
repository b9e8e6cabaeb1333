import math { pi }
import random
import ./drawing { Drawing }
import ./fitting
import ./outline { Role }
import ./shape_samples { box_wall, path_of, stroke, units }
import ./shapes
import ./slow_model {
  Path, gap_between, gap_between_far_parts, gap_to_edge, gap_within, has_crossing, is_inside,
  stays_within,
}
import ./vector { Vector }

pub fn expect_to_follow(path: Path, full: Path) {
  expect path.is_closed == full.is_closed and path.points.first() == full.points.first()
  expect path.is_closed or path.points.last() == full.points.last()
  expect stays_within(path, full, 10.0) and stays_within(full, path, 10.0)
}

// Thins the outlines, and checks every rule by the slow model.
fn checked(full: [Outline]) -> List<Path> {
  expect passes_check(proposal(full), full)
  (before, after) = (full.map(path_of), thinned(full).paths.map(path_of))
  expect not has_crossing(before) and not has_crossing(after)
  for i, path in after {
    expect_to_follow(path, before[i])
    if full[i].role == :living {
      expect_gap_kept(gap_to_edge(before[i]), gap_to_edge(path), 160.0)
      expect gap_between_far_parts(path) >= min(gap_within(before[i]), 80.0) - 1e-6
    }

    for j, other in after {
      if i == j { continue }
      if other.is_closed {
        expect is_inside(path.points[0], other.points)
          == is_inside(path.points[0], before[j].points)
      }

      if full[i].role == :living {
        needed = if full[j].role == :wall { 160.0 } else { 80.0 }
        expect_gap_kept(gap_between(before[i], before[j]), gap_between(path, other), needed)
      }
    }
  }

  after
}

// A narrow place mustn't look wider either, or growth could seem to narrow it.
fn expect_gap_kept(before: F64, after: F64, needed: F64) {
  expect min(after, needed).is_near(min(before, needed), 1e-6)
}

expect thinned([]).paths.is_empty()

test "a box is its four corners, even with a line pressed against it" {
  line = stroke([units(1001.0, 1001.0), units(3000.0, 1001.0)])
  box = box_wall(units(1000.0, 1000.0), units(each(3001.0, 19000.0), 1500.0))
  expect checked([box, line]).map(path => path.points.size) == [4, 2]
}

test "a slanting line is its two ends, though rounding has put its points out of line" {
  expect checked([stroke([units(1000.0, 1000.0), units(19000.0, 7777.0)])])[0].points.size == 2
}

test "a bump goes if it's under 0.1 mm, and stays if it's over" {
  (height, count) = each((9, 2), (11, 3))
  points = [Point { x: 900, y: 900 }, Point { x: 1000, y: 900 + height }, Point { x: 1100, y: 900 }]
  expect checked([Outline.stroke(points)])[0].points.size == count
}

test "a loop or a hook that's thinner than the leeway doesn't collapse" {
  (a, b, c) = (Point { x: 900, y: 900 }, Point { x: 1000, y: 903 }, Point { x: 1100, y: 900 })
  sliver = each(
    Outline.wall([a, b, c]),
    Outline.ring([a, c, b]),
    Outline.stroke([a, b, c, Point { x: 1050, y: 900 }]),
  )
  expect checked([sliver]) == [path_of(sliver)]
}

test "a wall doesn't cut across a speck that's just inside it, and is thinned elsewhere" {
  wall = Outline.wall(shapes.circle(units(10000.0, 10000.0), 8000.0))
  near = wall.points[4]
  speck = [(2, 0), (3, 0), (3, 1)].map(((x, y)) => Point { x: near.x - x, y: near.y - y })
  expect checked([wall, Outline.wall(speck)])[0].points.size < 80
}

test "circles, one inside the other, keep their gap" {
  (center, gap) = (units(5000.0, 5000.0), each(5.0, 25.0, 75.0, 83.0, 105.0, 155.0, 163.0, 185.0))
  (outer, inner) = (each(Role.wall, Role.living), each(Role.wall, Role.living))
  _ = checked([
    Outline { role: outer, is_closed: true, points: shapes.circle(center, 3000.0) },
    Outline { role: inner, is_closed: true, points: shapes.circle(center, 3000.0 - gap) },
  ])
}

test "a spiral keeps clear of itself" {
  pitch = each(8.0, 70.0, 85.0, 105.0)
  path = List.filled_by(600, i => {
    turns = F64(i) / 200.0
    units(5000.0, 5000.0)
      + units((turns * 2.0 * pi).cos(), (turns * 2.0 * pi).sin()) * (2000.0 + pitch * turns)
  })

  _ = checked([stroke(path)])
}

// A wandering path in the sheet's corner. It bends gently, but now and then almost turns back.
fn any_outline(edit rng: random.Rng) -> Outline {
  var path: List<Vector> = [units(rng.float(), rng.float()) * 1500.0]
  var heading = rng.float() * 2.0 * pi
  (stride, bend) = ([15.0, 60.0, 120.0][rng.below(3)], (rng.float() - 0.5) * 0.4)
  for _ in 0..rng.between(2, 25) {
    heading += bend
      + (rng.float() - 0.5) * 0.1
      + if rng.chance(0.1) { 2.6 + rng.float() } else { 0.0 }
    next = path[path.size - 1] + units(heading.cos(), heading.sin()) * stride
    path.push(units(next.x.abs(), next.y.abs()))
  }

  match rng.below(4) {
    0 => fitting.wall(path)
    1 => fitting.ring(path)
    else => Outline.stroke(path.map(place => place.nearest_point()))
  }
}

test "whatever is on the sheet, thinning keeps every rule" (seed: u32) {
  set_time_limit(120s)
  var rng = random.new(seed), drawing = Drawing()
  for _ in 0..rng.between(1, 20) { _ = drawing.add(any_outline(edit rng)) }
  _ = checked(drawing.outlines())
}
