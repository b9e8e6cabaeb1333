import ./garden_steps { dab, grow_until_full, planted }
import ./shape_samples { box_wall, diamond, mm, path_of, points, ring }
import ./slow_model { has_crossing, is_inside, length_of, paths_in_svg }
import ./starters { Starter }
import ./thinning { expect_to_follow }

fn drawing_of(outlines: [Outline]) -> Drawing {
  var drawing = Drawing()
  for outline in outlines { expect drawing.add(outline) }
  drawing
}

test "smoothing bows each side of a ring outward, and leaves a wall alone" {
  expect smoothed(drawing_of([Outline.ring(points(diamond))]))[0].points == points([
    (1000, 840), (1100, 900), (1160, 1000), (1100, 1100),
    (1000, 1160), (900, 1100), (840, 1000), (900, 900),
  ])
  expect smoothed(drawing_of([Outline.wall(points(diamond))]))[0].points == points(diamond)
}

test "a side isn't smoothed if that would take it across a neighbor" {
  neighbor = Outline.stroke(points([(1090, 910), (1200, 800)]))
  ring = smoothed(drawing_of([Outline.ring(points(diamond)), neighbor]))[0]
  expect ring.points.size == 7 and not ring.points.has(Point { x: 1100, y: 900 })
}

test "a side isn't smoothed if that would take in a tiny line" {
  speck = Outline.stroke(points([(1090, 920), (1094, 924)]))
  ring = smoothed(drawing_of([Outline.ring(points(diamond)), speck]))[0]
  expect ring.points.size == 7 and not is_inside(speck.points[0], ring.points)
}

test "the file has one uncrossed path for each line, fixed or not, and the walls if they're wanted" {
  line = Outline.stroke(points([(4000, 3000), (4100, 3000), (4200, 3000)]))
  var garden = planted(
    [box_wall(mm(10.0, 10.0), mm(60.0, 40.0)), ring(mm(20.0, 20.0), 300.0), line],
    reach: 400,
    seed: 5,
  )

  grow_until_full(edit garden)
  expect garden.brush(:fix, dab(mm(0.0, 0.0), 4000.0))

  file = svg(garden.drawing, true)
  paths = paths_in_svg(file)
  expect file.contains(`width="200mm" height="200mm" viewBox="0 0 20000 20000"`)
  expect paths.map(path => path.is_closed) == [true, false, true] and not has_crossing(paths)
  expect paths[2].points == points([(1000, 1000), (6000, 1000), (6000, 4000), (1000, 4000)])
  expect paths_in_svg(svg(garden.drawing, false)) == paths[..2]
  for i, outline in garden.drawing.outlines()[1..] {
    full = smoothed(garden.drawing)[i + 1]
    expect full.points.chunks(2).map(pair => pair[0]) == outline.points
    expect_to_follow(paths[i], path_of(full))
  }
}

test "a fully grown starter loses most of its points, and hardly any of its length" {
  set_time_limit(120s)
  var garden = each(Starter.all).garden(7)
  grow_until_full(edit garden)
  outlines = smoothed(garden.drawing)
  lines = outlines.filter(it => it.role == :living).map(path_of)
  full = lines + outlines.filter(it => it.role == :wall).map(path_of)

  paths = paths_in_svg(svg(garden.drawing, true))
  expect paths.size == full.size and not has_crossing(paths)
  for i, path in paths { expect_to_follow(path, full[i]) }
  expect 100 * paths.sum(it => it.points.size) <= 40 * full.sum(it => it.points.size)
  expect length_of(paths[..lines.size]).is_near(length_of(lines), length_of(lines) / 100.0)
}
