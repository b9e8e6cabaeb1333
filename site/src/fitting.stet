// Turns a path from a file into points that are about 1 mm apart, as a drawn shape's are, with more
// where it takes more to follow the path.
import ./geometry { Point }
import ./outline { Outline }
import ./shapes { node_spacing }
import ./vector { Vector }

// How closely a path is followed.
data Fit { leeway: F64, keeps_outermost: Bool }

// A wall has to be within 0.1 mm of the file's, and a line within 0.5 mm. The rest of that is left
// for flattening, cusps and rounding. A wall also keeps its outermost places, so that round shapes
// which just touch in the file are found to.
const wall_fit = Fit { leeway: 6.0, keeps_outermost: true }
const line_fit = Fit { leeway: 35.0, keeps_outermost: false }

const longest_stride = 140.0

pub fn wall(path: [Vector]) -> Outline { Outline.wall(fitted(path, true, wall_fit)) }
pub fn ring(path: [Vector]) -> Outline { Outline.ring(fitted(path, true, line_fit)) }
pub fn stroke(path: [Vector]) -> Outline { Outline.stroke(fitted(path, false, line_fit)) }

// `walked` is how far along the path each of its places is.
data Route { places: List<Vector>, walked: List<F64>, fit: Fit }

// A place on a route. It's the one at `index`, or else between that and the next.
data Stop { at: Vector, index: Size, walked: F64 }

fn fitted(path: [Vector], is_closed: Bool, fit: Fit) -> List<Point> {
  first = path.first() else return []
  places = if is_closed { path + [first] } else { path.list() }
  var walked: List<F64> = [0.0]
  for i in 1..places.size {
    walked.push(walked[i - 1] + (places[i] - places[i - 1]).length())
  }

  route = Route { places, walked, fit }

  var nodes: List<Vector> = [first], from = route.stop(0)
  for corner in route.corners() {
    route.fill(from, route.stop(corner), edit nodes)
    from = route.stop(corner)
  }

  if is_closed { _ = nodes.pop() }
  widen_cusps(edit nodes, is_closed)
  var points = List<Point>()
  for node in nodes {
    if points.last() != some(node.nearest_point()) { points.push(node.nearest_point()) }
  }

  if is_closed and points.size > 1 and points.last() == points.first() { _ = points.pop() }
  points
}

fn Route.stop(self, index: Size) -> Stop {
  Stop { at: @places[index], index, walked: @walked[index] }
}

// The places that are kept just as they are, which include the last.
fn Route.corners(self) -> List<Size> {
  outermost = if @fit.keeps_outermost { outermost_of(@places) } else { [] }
  last = @places.size - 1
  var corners = List<Size>()
  for i in 1..=last {
    is_kept = i == last
      or distance_from(@places[i], @places[i - 1], @places[i + 1]) > @fit.leeway
      or (outermost.has(i) and @are_distinct(i, corners.last() else 0) and @are_distinct(i, last))
    if is_kept { corners.push(i) }
  }

  corners
}

// Rounded numbers often leave a tiny kink where two pieces join, which mustn't count as touching.
fn Route.are_distinct(self, a: Size, b: Size) -> Bool {
  (@places[a] - @places[b]).length() > @fit.leeway
}

fn outermost_of(places: [Vector]) -> List<Size> {
  var left: Size = 0, top: Size = 0, right: Size = 0, bottom: Size = 0
  for i, place in places {
    if place.x < places[left].x { left = i }
    if place.y < places[top].y { top = i }
    if place.x > places[right].x { right = i }
    if place.y > places[bottom].y { bottom = i }
  }

  [left, top, right, bottom]
}

// Adds the nodes that come after `from`, as far as `to`.
fn Route.fill(self, from: Stop, to: Stop, edit nodes: List<Vector>) {
  length = to.walked - from.walked
  strides = max((length / node_spacing).round(), 2.0)
  var middle = @stop_after(from.walked + length * (strides / 2.0).floor() / strides)
  if (to.at - from.at).length() <= longest_stride {
    furthest = @furthest_astray(from, to) else return nodes.push(to.at)
    if strides == 2.0 { middle = @stop(furthest) }
  }

  @fill(from, middle, edit nodes)
  @fill(middle, to, edit nodes)
}

fn Route.stop_after(self, walked: F64) -> Stop {
  index = (@walked.partition_point(it => it <= walked) - 1).clamp(0, @places.size - 2)
  share = (walked - @walked[index]) / (@walked[index + 1] - @walked[index])
  Stop { at: @places[index] + (@places[index + 1] - @places[index]) * share, index, walked }
}

// The place that's furthest from the straight way between two stops, if any is too far from it.
fn Route.furthest_astray(self, from: Stop, to: Stop) -> Size? {
  var furthest: Size? = none, most = @fit.leeway
  for index in from.index + 1..=to.index {
    distance = distance_from(@places[index], from.at, to.at)
    if distance > most { (furthest, most) = (index, distance) }
  }

  furthest
}

// A cusp is followed for this many nodes, or about 30 mm. Sides that haven't parted by then are
// taken to lie on one another, and are left touching.
const longest_cusp = 30

// Rounding moves a node by up to 0.71. Sides that are this far apart are well clear of that, and
// show which way they part.
const parted_gap = 4.0

// Each side is eased outward by this much. That's more than rounding can take back, and with the
// leeway, flattening and rounding it still keeps a wall within 0.1 mm.
const easing = 1.5

// Where two curves meet in a fine point, as in a crescent, rounding would make them touch. So the
// sides are eased apart, for as long as they're too close to tell one from the other.
fn widen_cusps(edit nodes: List<Vector>, is_closed: Bool) {
  count = nodes.size
  for tip in 0..count {
    nodes_each_way = if is_closed { (count - 1) / 2 } else { min(tip, count - 1 - tip) }
    for far in 1..=min(nodes_each_way, longest_cusp) {
      (behind, ahead) = ((tip + count - far) % count, (tip + far) % count)
      way = nodes[behind] - nodes[(behind + 1) % count]
      if way.dot(nodes[ahead] - nodes[(ahead + count - 1) % count]) <= 0.0 { break }
      across = way.turned() / way.length()
      gap = across.dot(nodes[ahead] - nodes[behind])
      if gap.abs() < parted_gap { continue }
      for near in 1..far {
        nodes[(tip + count - near) % count] -= across * easing.copysign(gap)
        nodes[(tip + near) % count] += across * easing.copysign(gap)
      }

      break
    }
  }
}

// How far a place is from the straight piece between two others.
pub fn distance_from(place: Vector, start: Vector, end: Vector) -> F64 {
  (way, offset) = (end - start, place - start)
  along = way.dot(offset)
  if along <= 0.0 { return offset.length() }
  (offset - way * min(along / way.dot(way), 1.0)).length()
}
