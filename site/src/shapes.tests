import ./shape_samples { units }
import ./vector { distance }

fn pairs(points: [Point]) -> List<(Int, Int)> { points.map(point => (point.x, point.y)) }

test "a path is cut into equal strides, round its corners and past repeated points" {
  path = [units(0.0, 0.0), units(150.0, 0.0), units(150.0, 0.0), units(150.0, 180.0)]
  expect pairs(evenly_spaced(path, false)) == [(0, 0), (110, 0), (150, 70), (150, 180)]
  expect evenly_spaced([], false).is_empty()
}

test "a box keeps its corners, whichever way it was dragged" {
  expect pairs(box(units(300.0, 200.0), units(100.0, 100.0)))
    == [(300, 200), (200, 200), (100, 200), (100, 100), (200, 100), (300, 100)]
}

test "a circle's points are on it, about a millimeter apart all the way round" {
  center = Point { x: 5000, y: 5000 }
  points = circle(Vector.of(center), 1000.0)
  expect points.size == 63
  for i, point in points {
    expect distance(point, center).is_near(1000.0, 1.0)
    expect distance(point, points[(i + 1) % 63]).is_near(100.0, 2.0)
  }
}
