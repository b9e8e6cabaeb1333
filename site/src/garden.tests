import ./garden_steps { dab, grow_until_full, paths_of, planted }
import ./geometry { Point }
import ./shape_samples { box_wall, mm, ring, stroke }
import ./shapes
import ./slow_model { has_crossing, is_inside }

fn points_of(garden: Garden, line: Int) -> List<Point> { garden.drawing.outlines()[line].points }

fn is_tangled(garden: Garden) -> Bool { has_crossing(paths_of(garden)) }

// Whether no place in the box with these corners is as much as two folds from the line.
fn fills(garden: Garden, line: Int, corner: Vector, opposite: Vector) -> Bool {
  (points, low, high) = (points_of(garden, line), corner.nearest_point(), opposite.nearest_point())
  for x in low.x..=high.x by 250 {
    for y in low.y..=high.y by 250 {
      if points.all(point => distance(point, Point { x, y }) >= 1.5 * F64(garden.reach)) {
        return false
      }
    }
  }

  true
}

test "a short line fills its box and then stops, without crossing or leaving" {
  reach = each(360, 550, 900)
  box = shapes.box(mm(20.0, 20.0), mm(70.0, 60.0))
  var garden = planted([Outline.wall(box), stroke([mm(30.0, 30.0), mm(40.0, 30.0)])])
  garden.set_reach(reach)
  grow_until_full(edit garden)

  points = points_of(garden, 1)
  expect not is_tangled(garden) and points.all(point => is_inside(point, box))
  expect fills(garden, 1, mm(20.0, 20.0), mm(70.0, 60.0))

  for _ in 0..300 { garden.step() }
  expect points_of(garden, 1).size == points.size
}

test "rivals stay whole, uncrossed and on their own side of every wall" {
  (parcel, island) = (shapes.circle(mm(50.0, 50.0), 2500.0), shapes.circle(mm(50.0, 50.0), 500.0))
  var garden = planted(
    [
      Outline.wall(parcel),
      Outline.wall(island),
      ring(mm(35.0, 50.0), 300.0),
      stroke([mm(65.0, 45.0), mm(65.0, 55.0)]),
    ],
    seed: each(1, 2, 3),
  )

  // Widening the folds of a full parcel presses the lines together as hard as a user can.
  for reach in [300, 1000, 300] {
    garden.set_reach(reach)
    for _ in 0..15 {
      for _ in 0..100 { garden.step() }
      expect not is_tangled(garden)
    }
  }

  outlines = garden.drawing.outlines()
  expect outlines.map(it => it.is_closed) == [true, true, true, false]
  expect outlines[0].points == parcel and outlines[1].points == island
  for outline in outlines[2..] {
    expect outline.points.size > 100
    expect outline.points.all(point => is_inside(point, parcel) and not is_inside(point, island))
  }
}

test "a line in a small parcel stops, while one that has room carries on" {
  var garden = planted([
    box_wall(mm(10.0, 10.0), mm(25.0, 25.0)),
    stroke([mm(15.0, 17.0), mm(20.0, 17.0)]),
    stroke([mm(100.0, 100.0), mm(105.0, 100.0)]),
  ])
  for _ in 0..1500 { garden.step() }
  (cramped, roomy) = (points_of(garden, 1).size, points_of(garden, 2).size)
  for _ in 0..300 { garden.step() }
  expect cramped > 10 and points_of(garden, 1).size == cramped
  expect points_of(garden, 2).size > roomy + 100 and not garden.is_full()
}

test "a line with no parcel keeps clear of the edges of the sheet" {
  var garden = planted([stroke([mm(0.0, 0.0), mm(12.0, 0.0)])])
  for _ in 0..1200 { garden.step() }
  points = points_of(garden, 0)
  expect points.size > 100 and points.all(point => point.x > 100 and point.y > 100)
}

// How much company a node has, counted over every point on the sheet and with no grid.
fn plain_company(points: [Point], id: Int, reach: F64) -> F64 {
  (x, y) = (F64(points[id].x), F64(points[id].y))
  of_points = points.sum(other => max(1.0 - distance(points[id], other) / reach, 0.0))
  of_edges = [x, y, 20000.0 - x, 20000.0 - y].sum(gap => max(1.0 - gap / reach, 0.0))
  of_points * 100.0 / reach + 0.8 * of_edges
}

test "a link divides only in a step in which a plain count finds that it has room" {
  set_time_limit(120s)
  (corner, reach) = each((mm(0.0, 0.0), 400), (mm(200.0, 200.0), 700))
  inward = (mm(100.0, 100.0) - corner) * 0.01
  var garden = planted([
    box_wall(corner, corner + inward * 25.0),
    stroke([corner + inward * 3.0, corner + inward * 15.0]),
  ])
  garden.set_reach(reach)

  var divided = 0, crowded = 0
  for _ in 0..900 {
    before = garden
    garden.step()

    // The nodes move in turn, so each is judged among those that have moved before it.
    var points = before.drawing.mesh.nodes.map(node => node.at)
    for id, node in before.drawing.mesh.nodes {
      if before.drawing.is_fixed[id] { continue }
      has_room = plain_company(points, id, F64(reach)) <= 1.35
      if garden.drawing.mesh.nodes[id].next != node.next {
        expect has_room
        divided += 1
      }

      is_napping = before.buds[id].still_steps >= nap_steps
      if not is_napping { expect garden.buds[id].is_crowded != has_room }
      if not has_room { crowded += 1 }
      points[id] = garden.drawing.at(id)
    }
  }

  expect divided > 20 and crowded > 1000
}

fn length_mm(garden: Garden, line: Int) -> F64 { garden.drawing.outlines()[line].length() / 100.0 }

test "a line that spans its box buckles, whatever its luck" {
  set_time_limit(120s)
  (reach, half_width, least_mm) = each((1000, 10.0, 200.0), (1000, 15.0, 400.0), (640, 6.0, 180.0))
  (left, right) = (100.0 - half_width, 100.0 + half_width)
  var garden = planted(
    [
      box_wall(mm(left, 20.0), mm(right, 180.0)),
      stroke([mm(left + 2.0, 100.0), mm(right - 2.0, 100.0)]),
    ],
    seed: each(0..40),
  )

  garden.set_reach(reach)
  grow_until_full(edit garden)
  expect length_mm(garden, 1) > least_mm
}

test "a line buckles between its fixed ends, whatever its luck" {
  set_time_limit(120s)
  ends = [mm(70.0, 100.0), mm(130.0, 100.0)]
  var garden =
    planted([box_wall(mm(60.0, 60.0), mm(140.0, 140.0)), stroke(ends)], seed: each(0..40))

  garden.set_reach(1000)
  for end in ends { expect garden.brush(:fix, dab(end, 1000.0)) }
  before = points_of(garden, 1)
  grow_until_full(edit garden)
  after = points_of(garden, 1)
  expect length_mm(garden, 1) > 600.0
  expect after[..11] == before[..11] and after.reversed()[..11] == before.reversed()[..11]
}

type Holder = walls | fixed_ends
type Percent = Int where 0 <= it <= 100

test "any line that's held at both ends, with room beside it, fills its box and stops" (
  seed: u16,
  reach: Reach,
  holder: Holder,
  length: Percent,
  slant: Percent,
) {
  set_time_limit(120s)

  // The line is from about three to six folds long, and the box has four folds on each side of it.
  center = mm(100.0, 100.0)
  half = Vector { x: 1.0 + F64(length) / 100.0, y: F64(slant) / 200.0 } * F64(reach)
  margin = if holder == :walls { 200.0 } else { F64(reach) }
  corner = Vector { x: half.x + margin, y: 3.0 * F64(reach) }
  box = shapes.box(center - corner, center + corner)
  var garden = planted([Outline.wall(box), stroke([center - half, center + half])], seed: Int(seed))
  garden.set_reach(reach)
  if holder == :fixed_ends {
    for end in [center - half, center + half] { expect garden.brush(:fix, dab(end, 150.0)) }
  }

  grow_until_full(edit garden)
  expect fills(garden, 1, center - corner, center + corner) and not is_tangled(garden)
}

test "a fed line outgrows its twin, until the food runs out" {
  var garden = planted([
    stroke([mm(45.0, 50.0), mm(55.0, 50.0)]),
    stroke([mm(145.0, 150.0), mm(155.0, 150.0)]),
  ])
  expect garden.brush(:feed, dab(mm(50.0, 50.0), 1000.0))
  for _ in 0..food_steps - 1 { garden.step() }
  expect points_of(garden, 0).size > 3 * points_of(garden, 1).size
  expect garden.drawing.lines[0].ids.all(id => garden.is_fed(id))
  garden.step()
  expect not garden.drawing.lines[0].ids.any(id => garden.is_fed(id))
}

test "food doesn't make a crowded line grow" {
  var garden = planted([box_wall(mm(10.0, 10.0), mm(40.0, 40.0)), ring(mm(25.0, 25.0), 300.0)])
  grow_until_full(edit garden)
  size = points_of(garden, 1).size
  expect garden.brush(:feed, dab(mm(25.0, 25.0), 3000.0))
  for _ in 0..food_steps { garden.step() }
  expect points_of(garden, 1).size == size
}

test "a fixed stretch keeps its exact shape while the rest grows, until it's washed" {
  var garden = planted([stroke([mm(80.0, 100.0), mm(120.0, 100.0)])])
  start = points_of(garden, 0)[..11]
  expect garden.brush(:fix, dab(mm(80.0, 100.0), 1050.0))
  expect not garden.brush(:feed, dab(mm(80.0, 100.0), 1050.0))
  for _ in 0..600 { garden.step() }
  expect points_of(garden, 0)[..11] == start and points_of(garden, 0).size > 100

  expect garden.brush(:wash, dab(mm(80.0, 100.0), 1050.0))
  for _ in 0..200 { garden.step() }
  expect points_of(garden, 0)[0] != start[0]
}

test "a quick sweep reaches all that it passes over, and no wall" {
  var garden =
    planted([box_wall(mm(10.0, 10.0), mm(90.0, 90.0)), stroke([mm(50.0, 20.0), mm(50.0, 80.0)])])
  sweep = Sweep { from: mm(0.0, 50.0), to: mm(100.0, 50.0), radius: 250.0 }
  expect not garden.brush(:wash, sweep) and garden.brush(:fix, sweep)
  fixed = garden.drawing.lines[1].ids.filter(id => garden.drawing.is_fixed[id])
  expect fixed.map(id => garden.drawing.at(id).y) == [4800, 4900, 5000, 5100, 5200]
}

test "erasing a line leaves the others just as they were, and gives them its room" {
  var garden = planted([
    ring(mm(20.0, 25.0), 300.0),
    box_wall(mm(10.0, 10.0), mm(60.0, 40.0)),
    stroke([mm(50.0, 20.0), mm(50.0, 30.0)]),
  ])
  grow_until_full(edit garden)
  expect garden.brush(:fix, dab(mm(58.0, 12.0), 800.0))
    and garden.brush(:feed, dab(mm(58.0, 38.0), 800.0))
  kept = garden.strands()[1..].list()
  expect kept[1].marks.any(mark => mark.is_fixed) and kept[1].marks.any(mark => mark.fed_until > 0)

  garden.erase(0)
  expect garden.strands() == kept
  grow_until_full(edit garden)
  expect points_of(garden, 1).size > kept[1].outline.points.size + 100 and not is_tangled(garden)
}

type Spot = Int where 12 <= it <= 38

type Move =
  | plant_stroke(Spot, Spot, Spot, Spot)
  | plant_ring(Spot, Spot)
  | plant_island(Spot, Spot)
  | paint(Brush, Spot, Spot)
  | set_reach(Reach)
  | erase_last

fn make(edit garden: Garden, move: Move) {
  count = garden.drawing.lines.size
  match move {
    :plant_stroke(x1, y1, x2, y2) =>
      _ = garden.plant(stroke([mm(F64(x1), F64(y1)), mm(F64(x2), F64(y2))]))
    :plant_ring(x, y) => _ = garden.plant(ring(mm(F64(x), F64(y)), 300.0))
    :plant_island(x, y) => _ = garden.plant(Outline.wall(shapes.circle(mm(F64(x), F64(y)), 190.0)))
    :paint(brush, x, y) => _ = garden.brush(brush, dab(mm(F64(x), F64(y)), 600.0))
    :set_reach(reach) => garden.set_reach(reach)
    :erase_last => if count > 1 { garden.erase(count - 1) }
  }
}

// For each line, the loops that it's inside. No line can change this without crossing another.
fn nesting(garden: Garden) -> List<List<Bool>> {
  outlines = garden.drawing.outlines()
  outlines.map(inner => {
    outlines.map(
      outer => outer != inner and outer.is_closed and is_inside(inner.points[0], outer.points)
    )
  })
}

test "whatever is done to a parcel, no line crosses or changes sides, and growth ends" (
  moves: [Move; 8],
) {
  set_time_limit(120s)
  var garden = planted([box_wall(mm(10.0, 10.0), mm(40.0, 40.0))])
  for move in moves {
    make(edit garden, move)
    before = nesting(garden)
    for _ in 0..60 { garden.step() }
    expect nesting(garden) == before and not is_tangled(garden)
  }

  before = nesting(garden)
  grow_until_full(edit garden)
  expect nesting(garden) == before and not is_tangled(garden)
  expect Garden.from_strands(garden.strands(), 1, garden.reach, garden.age)?.strands()
    == garden.strands()
}
