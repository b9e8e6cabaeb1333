// Slow and obvious checks for crossings and narrow places, which share no code with the real ones.
import ./geometry { Point }

pub data Path { points: List<Point>, is_closed: Bool }

fn cross(origin: Point, a: Point, b: Point) -> Int {
  (a.x - origin.x) * (b.y - origin.y) - (a.y - origin.y) * (b.x - origin.x)
}

fn lies_on(point: Point, a: Point, b: Point) -> Bool {
  min(a.x, b.x) <= point.x <= max(a.x, b.x)
    and min(a.y, b.y) <= point.y <= max(a.y, b.y)
    and cross(a, b, point) == 0
}

fn straddles(a: Point, b: Point, c: Point, d: Point) -> Bool { cross(a, b, c) * cross(a, b, d) < 0 }

// Whether the segment from a to b touches the one from c to d.
pub fn touch(a: Point, b: Point, c: Point, d: Point) -> Bool {
  (straddles(a, b, c, d) and straddles(c, d, a, b))
    or lies_on(a, c, d)
    or lies_on(b, c, d)
    or lies_on(c, a, b)
    or lies_on(d, a, b)
}

// Whether the point is in the triangle or on its edge.
pub fn is_covered(point: Point, a: Point, b: Point, c: Point) -> Bool {
  lies_on(point, a, b)
    or lies_on(point, b, c)
    or lies_on(point, c, a)
    or is_inside(point, [a, b, c])
}

// A segment of a path, with the positions of its two ends in that path.
pub data Edge { path: Int, from: Int, to: Int, start: Point, end: Point }

pub fn edges_of(paths: [Path]) -> List<Edge> {
  var edges = List<Edge>()
  for index, path in paths {
    count = path.points.size
    for from in 0..(if path.is_closed { count } else { count - 1 }) {
      to = (from + 1) % count
      edges.push(Edge { path: index, from, to, start: path.points[from], end: path.points[to] })
    }
  }

  edges
}

fn clash(a: Edge, b: Edge) -> Bool {
  if a.path == b.path and a.to == b.from {
    return lies_on(b.end, a.start, a.end) or lies_on(a.start, b.start, b.end)
  }

  if a.path == b.path and b.to == a.from { return clash(b, a) }
  touch(a.start, a.end, b.start, b.end)
}

pub fn has_crossing(paths: [Path]) -> Bool {
  edges = edges_of(paths).sorted_by(edge => min(edge.start.x, edge.end.x))
  for i, edge in edges {
    for other in edges[i + 1..] {
      if min(other.start.x, other.end.x) > max(edge.start.x, edge.end.x) { break }
      if clash(edge, other) { return true }
    }
  }

  false
}

fn length(a: Point, b: Point) -> F64 { F64(b.x - a.x).hypot(F64(b.y - a.y)) }

fn distance_to(point: Point, a: Point, b: Point) -> F64 {
  if a == b { return length(point, a) }
  (x, y, way_x, way_y) = (F64(point.x - a.x), F64(point.y - a.y), F64(b.x - a.x), F64(b.y - a.y))
  share = ((x * way_x + y * way_y) / (way_x * way_x + way_y * way_y)).clamp(0.0, 1.0)
  (x - share * way_x).hypot(y - share * way_y)
}

// How near the segment from a to b comes to the one from c to d.
pub fn distance_between(a: Point, b: Point, c: Point, d: Point) -> F64 {
  if touch(a, b, c, d) { return 0.0 }
  min(
    min(distance_to(a, c, d), distance_to(b, c, d)),
    min(distance_to(c, a, b), distance_to(d, a, b)),
  )
}

// Most pairs are so far apart across or down that they needn't be measured.
fn are_far(a: Edge, b: Edge, limit: F64) -> Bool {
  F64(min(a.start.x, a.end.x) - max(b.start.x, b.end.x)) > limit
    or F64(min(b.start.x, b.end.x) - max(a.start.x, a.end.x)) > limit
    or F64(min(a.start.y, a.end.y) - max(b.start.y, b.end.y)) > limit
    or F64(min(b.start.y, b.end.y) - max(a.start.y, a.end.y)) > limit
}

fn nearer_of(least: F64, a: Edge, b: Edge) -> F64 {
  if are_far(a, b, least) { return least }
  min(least, distance_between(a.start, a.end, b.start, b.end))
}

// A place part of the way along a segment, and how far that is from its start.
pub data Spot { x: F64, y: F64, along: F64 }

// They're at most `stride` apart, and include both ends.
pub fn spots_on(edge: Edge, stride: F64) -> List<Spot> {
  whole = length(edge.start, edge.end)
  count = (whole / stride).ceil().to_int_clamped(1, 100_000)
  List.filled_by(count + 1, i => {
    share = F64(i) / F64(count)
    Spot {
      x: F64(edge.start.x) + F64(edge.end.x - edge.start.x) * share,
      y: F64(edge.start.y) + F64(edge.end.y - edge.start.y) * share,
      along: whole * share,
    }
  })
}

// How near a spot is to the part of a segment that's between `from` and `to` along it.
fn distance_to_part(spot: Spot, edge: Edge, from: F64, to: F64) -> F64 {
  whole = length(edge.start, edge.end)
  (way_x, way_y) = (F64(edge.end.x - edge.start.x) / whole, F64(edge.end.y - edge.start.y) / whole)
  (x, y) = (spot.x - F64(edge.start.x), spot.y - F64(edge.start.y))
  along = (x * way_x + y * way_y).clamp(from, to)
  (x - along * way_x).hypot(y - along * way_y)
}

// Whether all of one path, between its points too, is within `limit` of another.
pub fn stays_within(path: Path, other: Path, limit: F64) -> Bool {
  others = edges_of([other])
  edges_of([path]).all(edge => {
    near = others.filter(it => not are_far(edge, it, limit))
    spots_on(edge, 10.0).all(spot => {
      near.any(it => distance_to_part(spot, it, 0.0, length(it.start, it.end)) <= limit)
    })
  })
}

pub fn length_of(paths: [Path]) -> F64 { edges_of(paths).sum(edge => length(edge.start, edge.end)) }

// How near one path comes to another.
pub fn gap_between(first: Path, second: Path) -> F64 {
  others = edges_of([second])
  var least = 20000.0
  for a in edges_of([first]) {
    for b in others { least = nearer_of(least, a, b) }
  }

  least
}

// How near a path comes to a part of itself that's more than 5 mm away along it. Two segments
// count if any of their points are that far apart.
pub fn gap_within(path: Path) -> F64 {
  edges = edges_of([path])
  lengths = edges.map(edge => length(edge.start, edge.end))
  whole = lengths.sum()
  var least = 20000.0
  for i, a in edges {
    var between = 0.0
    for j in i + 1..edges.size {
      one_way = lengths[i] + between + lengths[j]
      if one_way > 500.0 and (not path.is_closed or whole - between > 500.0) {
        least = nearer_of(least, a, edges[j])
      }

      between += lengths[j]
    }
  }

  least
}

// The same for a path with long segments, of which only the parts that are that far apart count.
pub fn gap_between_far_parts(path: Path) -> F64 {
  (edges, whole) = (edges_of([path]), length_of([path]))
  lengths = edges.map(edge => length(edge.start, edge.end))
  var least = 20000.0
  for i, a in edges {
    var ahead = 0.0
    for j in i + 1..edges.size {
      ahead += lengths[j - 1]
      if are_far(a, edges[j], least) { continue }
      for spot in spots_on(a, 5.0) {
        from = max(500.0 - (ahead - spot.along), 0.0)
        to = min(
          if path.is_closed { whole - 500.0 - (ahead - spot.along) } else { whole },
          lengths[j],
        )
        if from < to {
          least = min(least, distance_to_part(spot, edges[j], from, to))
        }
      }
    }
  }

  least
}

// The same for parts that may be nearer along it, so long as two segments lie between them.
pub fn gap_in_bends(path: Path) -> F64 {
  edges = edges_of([path])
  var least = 20000.0
  for i, a in edges {
    for j in i + 3..edges.size {
      if not path.is_closed or edges.size - (j - i) >= 3 { least = nearer_of(least, a, edges[j]) }
    }
  }

  least
}

pub fn gap_to_edge(path: Path) -> F64 {
  F64(path.points.flat_map(it => [it.x, it.y, 20000 - it.x, 20000 - it.y]).min() else 20000)
}

// Counts how often a ray to the right crosses the loop.
pub fn is_inside(point: Point, corners: [Point]) -> Bool {
  var crossings = 0
  for i, a in corners {
    b = corners[(i + 1) % corners.size]
    if (a.y > point.y) != (b.y > point.y) and (cross(a, b, point) > 0) == (b.y > a.y) {
      crossings += 1
    }
  }

  crossings % 2 == 1
}

// Reads back the paths of a file that was saved for a plotter.
pub fn paths_in_svg(file: Str) -> List<Path> {
  file.split_text("d='M").list()[1..].map(rest => {
    (corners, _) = rest.cut('\'')
    points = corners.replace("Z", "").words().list().map(corner => {
      (x, y) = corner.cut(',')
      Point { x: x.to_int() else panic("no x"), y: (y else "").to_int() else panic("no y") }
    })

    Path { points, is_closed: corners.ends_with("Z") }
  })
}
