import ./drawing { Drawing }
import ./garden_steps { grow_until_full, planted }
import ./shape_samples { box_wall, mm, path_of, stroke }
import ./shapes
import ./slow_model { gap_between, is_inside }

fn square(from: F64, to: F64) -> Outline { box_wall(mm(from, from), mm(to, to)) }

test "a plain parcel gets 8 mm across its middle" {
  line = stroke([mm(46.0, 50.0), mm(54.0, 50.0)])
  expect sow([square(20.0, 80.0)]) == Sowing { lines: [line], bare_regions: 0 }
}

test "a ring counts as a region's line, but not as a wall" {
  ring = Outline.ring(square(30.0, 70.0).points)
  expect sow([square(20.0, 80.0), ring]).lines.is_empty()
  expect sow([ring, square(40.0, 60.0)]).lines.size == 1
}

type Fraction = Int where 0 <= it < 100

test "a 7 mm circle gets a line, wherever it is" (x: Fraction, y: Fraction) {
  wall = Outline.wall(shapes.circle(mm(50.0, 50.0) + Vector { x: F64(x), y: F64(y) }, 350.0))
  [line] = sow([wall]).lines else panic("there's one line")
  expect gap_between(path_of(line), path_of(wall)) >= 160.0
}

test "a line grows along a narrow band, whichever way that runs" {
  corners = each(
    [mm(20.0, 20.0), mm(80.0, 20.0), mm(80.0, 30.0), mm(20.0, 30.0)],
    [mm(20.0, 20.0), mm(30.0, 20.0), mm(30.0, 80.0), mm(20.0, 80.0)],
    [mm(27.0, 20.0), mm(69.0, 62.0), mm(62.0, 69.0), mm(20.0, 27.0)],
  )

  wall = Outline.wall(evenly_spaced(corners, true))
  var garden = planted([wall, sow([wall]).lines[0]], reach: 640)
  grow_until_full(edit garden)
  expect garden.drawing.outlines()[1].length() > 4000.0
}

type Offset = Int where -300 <= it <= 300
type Width = Int where 1 <= it <= 12
type Kind = box | oval | stroke

fn walls_round(point: Point, walls: [Outline]) -> List<Outline> {
  walls.filter(wall => not wall.points.has(point) and is_inside(point, wall.points))
}

test "just the odd regions that have no line get one, or are counted" (
  parts: List<(Kind, Bool, Offset, Width)>,
) {
  var drawing = Drawing()
  for (kind, is_left, offset, width) in parts[..min(parts.size, 12)] {
    center = mm(if is_left { 60.0 } else { 100.0 }, 100.0)
      + Vector { x: F64(offset), y: F64(offset) }
    half = Vector { x: 1.0, y: 0.7 } * F64(width * width * 35)
    _ = drawing.add(match kind {
      :box => box_wall(center - half, center + half)
      :oval => Outline.wall(shapes.oval(center - half, center + half))
      :stroke => stroke([center + half, center + half * 1.05])
    })
  }

  outlines = drawing.outlines()
  (walls, sowing) = (outlines.filter(it => it.role == :wall), sow(outlines))
  var without = 0, with_new = 0
  for wall in walls {
    depth = walls_round(wall.points[0], walls).size + 1
    old_count = count_in(outlines.filter(it => it.role == :living), wall, depth, walls)
    new_count = count_in(sowing.lines, wall, depth, walls)
    is_wanted = depth % 2 == 1 and old_count == 0
    expect new_count <= if is_wanted { 1 } else { 0 }
    if is_wanted and new_count == 0 { without += 1 }
    with_new += new_count
    expect sowing.lines.all(line => gap_between(path_of(line), path_of(wall)) >= 160.0)
  }

  expect sowing.bare_regions == without and sowing.lines.size == with_new
  expect sowing.lines.all(line => not line.is_closed and drawing.has_place_for(line))
}

// How many lines are in the region that's just inside a wall.
fn count_in(lines: [Outline], wall: Outline, depth: Int, walls: [Outline]) -> Int {
  lines.count(line => {
    round = walls_round(line.points[0], walls)
    round.size == depth and round.has(wall)
  })
}
