// Turns corners and curves into evenly spaced points, from which a line can be made.
import math { tau }
import ./geometry { Point }
import ./vector { Vector }

// The distance that neighboring nodes like to keep, which is 1 mm.
pub const node_spacing = 100.0

// Walks along the path, and drops a point at every even stride.
pub fn evenly_spaced(path: [Vector], is_closed: Bool) -> List<Point> {
  first = path.first() else return []
  corners = if is_closed { path + [first] } else { path.list() }
  length = path_length(corners)
  strides = max((length / node_spacing).round().to_int_clamped(), 1)

  var points: List<Point> = [first.nearest_point()]
  var walked = 0.0
  for i in 1..corners.size {
    leg = corners[i] - corners[i - 1]
    while points.size < strides {
      ahead = length * F64(points.size) / F64(strides) - walked
      if ahead >= leg.length() { break }
      points.push((corners[i - 1] + leg * (ahead / leg.length())).nearest_point())
    }

    walked += leg.length()
  }

  if not is_closed { points.push(corners[corners.size - 1].nearest_point()) }
  points
}

pub fn path_length(path: [Vector]) -> F64 {
  var length = 0.0
  for i in 1..path.size { length += (path[i] - path[i - 1]).length() }
  length
}

// Each side is spaced by itself, so that the corners stay sharp.
pub fn box(corner: Vector, opposite: Vector) -> List<Point> {
  corners = [
    corner,
    Vector { x: opposite.x, y: corner.y },
    opposite,
    Vector { x: corner.x, y: opposite.y },
  ]
  var points = List<Point>()
  for i, start in corners {
    side = evenly_spaced([start, corners[(i + 1) % 4]], false)
    points.extend(side[..side.size - 1])
  }

  points
}

// The oval that just fits in the box with these corners.
pub fn oval(corner: Vector, opposite: Vector) -> List<Point> {
  (center, radius) = ((corner + opposite) * 0.5, (opposite - corner) * 0.5)
  closed_curve(angle => center + Vector { x: radius.x * angle.cos(), y: radius.y * angle.sin() })
}

pub fn circle(center: Vector, radius: F64) -> List<Point> {
  to_corner = Vector { x: radius, y: radius }
  oval(center - to_corner, center + to_corner)
}

// The loop that `place_at` traces as its angle goes once round.
pub fn closed_curve(place_at: fn(F64) -> Vector) -> List<Point> {
  evenly_spaced(List.filled_by(720, i => place_at(F64(i) * tau / 720.0)), true)
}
