// A slow and obvious check for crossings, which shares no code with the real one.
import ./geometry { Point }

pub data Path { points: List<Point>, is_closed: Bool }

fn cross(origin: Point, a: Point, b: Point) -> Int {
  (a.x - origin.x) * (b.y - origin.y) - (a.y - origin.y) * (b.x - origin.x)
}

fn lies_on(point: Point, a: Point, b: Point) -> Bool {
  min(a.x, b.x) <= point.x <= max(a.x, b.x)
    and min(a.y, b.y) <= point.y <= max(a.y, b.y)
    and cross(a, b, point) == 0
}

fn straddles(a: Point, b: Point, c: Point, d: Point) -> Bool { cross(a, b, c) * cross(a, b, d) < 0 }

// Whether the segment from a to b touches the one from c to d.
pub fn touch(a: Point, b: Point, c: Point, d: Point) -> Bool {
  (straddles(a, b, c, d) and straddles(c, d, a, b))
    or lies_on(a, c, d)
    or lies_on(b, c, d)
    or lies_on(c, a, b)
    or lies_on(d, a, b)
}

// Whether the point is in the triangle or on its edge.
pub fn is_covered(point: Point, a: Point, b: Point, c: Point) -> Bool {
  lies_on(point, a, b)
    or lies_on(point, b, c)
    or lies_on(point, c, a)
    or is_inside(point, [a, b, c])
}

// A segment of a path, with the positions of its two ends in that path.
pub data Edge { path: Int, from: Int, to: Int, start: Point, end: Point }

pub fn edges_of(paths: [Path]) -> List<Edge> {
  var edges = List<Edge>()
  for index, path in paths {
    count = path.points.size
    for from in 0..(if path.is_closed { count } else { count - 1 }) {
      to = (from + 1) % count
      edges.push(Edge { path: index, from, to, start: path.points[from], end: path.points[to] })
    }
  }

  edges
}

fn clash(a: Edge, b: Edge) -> Bool {
  if a.path == b.path and a.to == b.from {
    return lies_on(b.end, a.start, a.end) or lies_on(a.start, b.start, b.end)
  }

  if a.path == b.path and b.to == a.from { return clash(b, a) }
  touch(a.start, a.end, b.start, b.end)
}

pub fn has_crossing(paths: [Path]) -> Bool {
  edges = edges_of(paths).sorted_by(edge => min(edge.start.x, edge.end.x))
  for i, edge in edges {
    for other in edges[i + 1..] {
      if min(other.start.x, other.end.x) > max(edge.start.x, edge.end.x) { break }
      if clash(edge, other) { return true }
    }
  }

  false
}

// Counts how often a ray to the right crosses the loop.
pub fn is_inside(point: Point, corners: [Point]) -> Bool {
  var crossings = 0
  for i, a in corners {
    b = corners[(i + 1) % corners.size]
    if (a.y > point.y) != (b.y > point.y) and (cross(a, b, point) > 0) == (b.y > a.y) {
      crossings += 1
    }
  }

  crossings % 2 == 1
}

// Reads back the paths of a file that was saved for a plotter.
pub fn paths_in_svg(file: Str) -> List<Path> {
  file.split_text("d='M").list()[1..].map(rest => {
    (corners, _) = rest.cut('\'')
    points = corners.replace("Z", "").words().list().map(corner => {
      (x, y) = corner.cut(',')
      Point { x: x.to_int() else panic("no x"), y: (y else "").to_int() else panic("no y") }
    })

    Path { points, is_closed: corners.ends_with("Z") }
  })
}
