import random
import ./shape_samples { diamond, points }
import ./slow_model { Path, edges_of, has_crossing, is_covered, touch }

fn with_fence(mesh: Mesh, x: Int) -> Mesh {
  mesh.with_chain(points([(x, 100), (x, 200), (x, 300)]), false) else panic("the fence is refused")
}

fn Mesh.slide(edit self, id: Id, to: Point) -> Bool {
  @move(id, to, List.filled_by(@nodes.size, other => Id(other)))
}

test "a chain may not cross another chain or itself" {
  mesh = with_fence(Mesh(), 500)
  expect mesh.with_chain(points([(450, 150), (550, 150)]), false) is none
  expect mesh.with_chain(points([(450, 150), (499, 150)]), false) is not none

  bow_tie = points([(0, 0), (90, 90), (90, 0), (0, 90)])
  expect Mesh().with_chain(bow_tie, false) is none
  hook = points([(0, 50), (50, 0), (50, 90), (90, 90), (90, 50)])
  expect Mesh().with_chain(hook, false) is not none and Mesh().with_chain(hook, true) is none
}

test "a chain that's refused part of the way along, or as it closes, leaves nothing behind" {
  before = with_fence(Mesh(), 500)
  var mesh = copy before
  expect not mesh.add_chain(points([(150, 150), (300, 150), (450, 150), (550, 150)]), false)
  expect not mesh.add_chain(points([(450, 110), (450, 50), (550, 50), (550, 110)]), true)
  expect mesh == before
}

test "an end may not hop over the tip of another chain, though it would land clear of it" {
  var mesh = with_fence(Mesh(), 500).with_chain(points([(500, 0), (480, 120)]), false)
    else panic("the second chain is refused")
  expect not mesh.slide(4, Point { x: 520, y: 120 })
  expect mesh.slide(4, Point { x: 480, y: 90 }) and mesh.slide(4, Point { x: 520, y: 90 })
  expect mesh.slide(4, Point { x: 520, y: 120 })
}

test "two nodes can't be in the same place" {
  var mesh = with_fence(Mesh(), 500)
  expect not mesh.insert_after(0, Point { x: 500, y: 100 })
  expect not mesh.slide(0, Point { x: 500, y: 200 })
}

test "a node can't pass through the end of its own chain" {
  bent = points([(100, 100), (100, 150), (150, 100)])
  var mesh = Mesh().with_chain(bent, false) else panic("the chain is refused")
  expect not mesh.slide(1, Point { x: 100, y: 50 })
  expect not mesh.slide(1, Point { x: 200, y: 50 })
  expect mesh.slide(1, Point { x: 90, y: 160 })
}

// The spots are few, so that they often line up exactly, and they straddle several grid cells.
fn any_spot(edit rng: random.Rng) -> Point {
  Point { x: 50 * rng.between(2, 11), y: 50 * rng.between(2, 11) }
}

fn is_allowed(paths: [Path]) -> Bool {
  not has_crossing(paths) and edges_of(paths).all(edge => {
    (edge.start.x - edge.end.x).abs() <= 200 and (edge.start.y - edge.end.y).abs() <= 200
  })
}

fn is_blocked(paths: [Path], path: Int, position: Int, to: Point) -> Bool {
  from = paths[path].points[position]
  max((from.x - to.x).abs(), (from.y - to.y).abs()) > 200 or edges_of(paths).any(edge => {
    // Of the node's own edges, only the far ends are in its way.
    if edge.start == from { return touch(from, to, edge.end, edge.end) }
    if edge.end == from { return touch(from, to, edge.start, edge.start) }
    touch(from, to, edge.start, edge.end)
  })
}

// Whether a segment that's held at `pivot` passes over a third point, as its other end moves.
fn sweeps_a_point(paths: [Path], pivot: Point, from: Point, to: Point) -> Bool {
  paths.any(path => {
    path.points.any(
      point => point != pivot and point != from and is_covered(point, pivot, from, to)
    )
  })
}

fn mesh_of(paths: [Path]) -> Mesh? {
  var mesh = Mesh()
  for path in paths { mesh = try mesh.with_chain(path.points, path.is_closed) }
  mesh
}

test "a change is refused exactly when the slow model refuses it" (seed: u8) {
  var rng = random.new(seed)
  var paths: List<Path> = [
    Path { points: points([(150, 150), (250, 150), (200, 250)]), is_closed: true },
    Path { points: points([(300, 300), (400, 350), (450, 450)]), is_closed: false },
    // These are never changed, and are small enough for a link to sweep over.
    Path { points: points([(310, 215), (313, 219)]), is_closed: false },
    Path { points: points([(215, 365), (219, 368)]), is_closed: false },
  ]
  var ids: List<List<Id>> = [[0, 1, 2], [3, 4, 5]]
  var mesh = mesh_of(paths) else panic("the start is refused")
  for _ in 0..150 {
    path = rng.below(2)
    (position, spot) = (rng.below(ids[path].size), any_spot(edit rng))
    from = paths[path].points[position]
    ahead = edges_of(paths).filter(edge => edge.start == from).map(edge => edge.end)
    behind = edges_of(paths).filter(edge => edge.end == from).map(edge => edge.start)
    var wanted = paths
    if rng.chance(0.2) {
      wanted[path].points.insert(position + 1, spot)
      is_free = is_allowed(wanted) and not ahead.any(end => sweeps_a_point(paths, end, from, spot))
      expect mesh.insert_after(ids[path][position], spot) == is_free
      if not is_free { continue }
      ids[path].insert(position + 1, mesh.nodes.size - 1)
    } else {
      wanted[path].points[position] = spot
      is_free = is_allowed(wanted)
        and not is_blocked(paths, path, position, spot)
        and not (behind + ahead).any(end => sweeps_a_point(paths, end, from, spot))
      expect mesh.slide(ids[path][position], spot) == is_free
      if not is_free { continue }
    }

    paths = wanted
  }

  // Erasing and reloading plant every line again, however tight it has become.
  expect mesh_of(paths) is not none
}

fn ring_beside(speck: [(Int, Int)]) -> Mesh {
  mesh_of([
    Path { points: points(diamond), is_closed: true },
    Path { points: points(speck), is_closed: false },
  ]) else panic("the start is refused")
}

test "a move can't sweep either of its links over a tiny line" {
  speck = each([(1030, 862), (1040, 873)], [(970, 862), (960, 873)])
  var mesh = ring_beside(speck)
  expect not mesh.slide(0, Point { x: 1000, y: 820 })
  expect mesh.slide(0, Point { x: 1000, y: 835 })
}

test "a ring can't let a tiny line out by drawing back from it" {
  var mesh = ring_beside([(1030, 878), (1040, 887)])
  expect not mesh.slide(0, Point { x: 1000, y: 860 })
  expect mesh.slide(0, Point { x: 1000, y: 845 })
}

test "a new node can't bend its link round a tiny line" {
  var mesh = ring_beside([(1090, 920), (1094, 924)])
  expect not mesh.insert_after(0, Point { x: 1100, y: 900 })
  expect mesh.insert_after(0, Point { x: 1082, y: 918 })
}
