import math { pi, tau }
import ./drawing { Drawing }
import ./shapes
import ./vector { distance }

// The furthest that any of some places is from a path, worked out the slow way.
pub fn furthest_from(places: [Vector], path: [Vector]) -> F64 {
  places
      .map(place => {
        List
            .filled_by(path.size - 1, i => {
              way = path[i + 1] - path[i]
              share = (way.dot(place - path[i]) / max(way.dot(way), 1e-9)).clamp(0.0, 1.0)
              (path[i] + way * share - place).length()
            })
            .min()
          else 0.0
      })
      .max()
    else 0.0
}

// The path with three more places in each of its pieces.
fn finer(path: [Vector]) -> List<Vector> {
  List.filled_by(4 * path.size - 3, i => {
    (from, to) = (path[i / 4], path[(i + 3) / 4])
    from + (to - from) * (F64(i % 4) / 4.0)
  })
}

// The furthest that an outline and a path are from each other.
pub fn parting(outline: Outline, path: [Vector]) -> F64 {
  var nodes = outline.points.map(point => Vector.of(point)), places = path.list()
  if outline.is_closed {
    nodes.push(nodes[0])
    places.push(places[0])
  }

  max(furthest_from(finer(nodes), places), furthest_from(finer(places), nodes))
}

fn strides(outline: Outline) -> List<F64> {
  List.filled_by(
    outline.segment_count(),
    i => distance(outline.segment(i).start, outline.segment(i).end),
  )
}

test "a rectangle gets the same points as a drawn box" {
  corners = [(1000.0, 5500.0), (19000.0, 5500.0), (19000.0, 5830.0), (1000.0, 5830.0)].map(
    ((x, y)) => Vector { x, y }
  )
  expect wall(corners).points == shapes.box(corners[0], corners[2])
}

fn arc(center: Vector, radius: F64, from: F64, to: F64) -> List<Vector> {
  List.filled_by(201, i => {
    angle = from + (to - from) * F64(i) / 200.0
    center + Vector { x: angle.cos(), y: angle.sin() } * radius
  })
}

test "a curve's points are 1 mm apart" {
  circle = arc(Vector { x: 9000.0, y: 9000.0 }, each(500.0, 4000.0), 0.0, tau)[..200]
  for outline in [wall(circle), ring(circle), stroke(circle)] {
    expect strides(outline).all(stride => 95.0 < stride < 105.0)
  }
}

test "round walls that just touch are found to" {
  var drawing = Drawing()
  expect drawing.add(wall(arc(Vector { x: 900.0, y: 900.0 }, 330.0, 0.0, tau)[..200]))
  expect not drawing.add(wall(arc(Vector { x: 900.0, y: 1560.0 }, 330.0, 0.0, tau)[..200]))
}

test "a wall that overshoots its start by a hair doesn't touch itself" {
  path = [(1000.0, 1000.0), (3000.0, 1000.0), (3000.0, 3000.0), (1000.0, 3000.0), (1001.0, 997.0)]
  expect Drawing().has_place_for(wall(path.map(((x, y)) => Vector { x, y })))
}

type Turn = Int where -180 <= it <= 180
type Fineness = Int where 0 <= it <= 9

test "any path is followed closely enough, in short strides" (legs: List<(Turn, Fineness)>) {
  var path: List<Vector> = [Vector { x: 10000.3, y: 10000.6 }, Vector { x: 10200.0, y: 10000.0 }]
  var heading = 0.0
  for (turn, fineness) in legs[..min(legs.size, 30)] {
    heading += F64(turn).to_radians()
    leg = Vector { x: heading.cos(), y: heading.sin() } * (300.0 / 1.8.powi(fineness))
    path.push(path[path.size - 1] + leg)
  }

  // Flattening may already have taken 0.015 mm.
  for (outline, limit) in [(wall(path), 8.5), (ring(path), 48.5), (stroke(path), 48.5)] {
    expect parting(outline, path) <= limit
    expect strides(outline).all(stride => 0.0 < stride < 146.0)
  }
}

type Radius = Int where 500 <= it <= 4500

test "curves that meet in a fine point don't touch" (radius: Radius, other: Radius, turn: Turn) {
  (angle, tip) = (F64(turn).to_radians(), Vector { x: 10000.0, y: 10000.0 })
  out = Vector { x: angle.cos(), y: angle.sin() }
  first = arc(tip - out * F64(radius), F64(radius), angle, angle + 0.8)
  second = if each(true, false) {
    arc(tip + out * F64(other), F64(other), angle + pi, angle + pi - 0.8)
      + [tip + out.turned() * 5000.0]
  } else {
    arc(tip - out * F64(radius) * 0.7, F64(radius) * 0.7, angle, angle + 0.8)
  }

  horn = first + second[1..].reversed()
  expect Drawing().has_place_for(wall(horn)) and parting(wall(horn), horn) <= 8.5
}

test "a path that goes back over itself still touches itself" {
  (start, end) = (Vector { x: 1000.0, y: 1000.0 }, Vector { x: 4000.0, y: each(1000.0, 2345.0) })
  expect not Drawing().has_place_for(wall([start, end]))
  expect not Drawing().has_place_for(stroke([start, end, (start + end) * 0.5]))
}
