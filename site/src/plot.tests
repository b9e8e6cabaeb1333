import ./garden { Garden, Sweep }
import ./shapes
import ./slow_model { Path, has_crossing, is_inside, length_of, paths_in_svg }
import ./starters { Starter }
import ./thinning { expect_to_follow, path_of }

fn drawing_of(outlines: [Outline]) -> Drawing {
  var drawing = Drawing()
  for outline in outlines { expect drawing.add(outline) }
  drawing
}

fn points(pairs: [(Int, Int)]) -> List<Point> { pairs.map(((x, y)) => Point { x, y }) }

const diamond: List<(Int, Int)> = [(1000, 840), (1160, 1000), (1000, 1160), (840, 1000)]

test "smoothing bows each side of a ring outward, and leaves a wall alone" {
  expect smoothed(drawing_of([Outline.ring(points(diamond))]))[0].points == points([
    (1000, 840), (1100, 900), (1160, 1000), (1100, 1100),
    (1000, 1160), (900, 1100), (840, 1000), (900, 900),
  ])
  expect smoothed(drawing_of([Outline.wall(points(diamond))]))[0].points == points(diamond)
}

test "a side isn't smoothed if that would take it across a neighbor" {
  neighbor = Outline.stroke(points([(1090, 910), (1200, 800)]))
  ring = smoothed(drawing_of([Outline.ring(points(diamond)), neighbor]))[0]
  expect ring.points.size == 7 and not ring.points.has(Point { x: 1100, y: 900 })
}

test "a side isn't smoothed if that would take in a tiny line" {
  speck = Outline.stroke(points([(1090, 920), (1094, 924)]))
  ring = smoothed(drawing_of([Outline.ring(points(diamond)), speck]))[0]
  expect ring.points.size == 7 and not is_inside(speck.points[0], ring.points)
}

test "the file has one uncrossed path for each line, fixed or not, and the walls if they're wanted" {
  var garden = Garden(5, 400)
  box = shapes.box(Vector { x: 1000.0, y: 1000.0 }, Vector { x: 6000.0, y: 4000.0 })
  expect garden.plant(Outline.wall(box))
    and garden.plant(Outline.ring(shapes.circle(Vector { x: 2000.0, y: 2000.0 }, 300.0)))
  expect garden.plant(Outline.stroke(points([(4000, 3000), (4100, 3000), (4200, 3000)])))
  while not garden.is_full() { garden.step() }
  expect garden.brush(:fix, Sweep { from: Vector {}, to: Vector {}, radius: 4000.0 })

  file = svg(garden.drawing, true)
  paths = paths_in_svg(file)
  expect file.contains(`width="200mm" height="200mm" viewBox="0 0 20000 20000"`)
  expect paths.map(path => path.is_closed) == [true, false, true] and not has_crossing(paths)
  expect paths[2].points == points([(1000, 1000), (6000, 1000), (6000, 4000), (1000, 4000)])
  expect paths_in_svg(svg(garden.drawing, false)) == paths[..2]
  for i, outline in garden.drawing.outlines()[1..] {
    full = smoothed(garden.drawing)[i + 1]
    expect full.points.chunks(2).map(pair => pair[0]) == outline.points
    expect_to_follow(paths[i], path_of(full))
  }
}

test "a fully grown starter loses most of its points, and hardly any of its length" {
  set_time_limit(120s)
  var garden = each(Starter.all).garden(7)
  while not garden.is_full() { garden.step() }
  outlines = smoothed(garden.drawing)
  lines = outlines.filter(it => it.role == :living).map(path_of)
  full = lines + outlines.filter(it => it.role == :wall).map(path_of)

  paths = paths_in_svg(svg(garden.drawing, true))
  expect paths.size == full.size and not has_crossing(paths)
  for i, path in paths { expect_to_follow(path, full[i]) }
  expect 100 * paths.sum(it => it.points.size) <= 40 * full.sum(it => it.points.size)
  expect length_of(paths[..lines.size]).is_near(length_of(lines), length_of(lines) / 100.0)
}
