// What a node feels from its surroundings. This only proposes moves, and the mesh decides on them,
// so nothing here has to be right for the lines to stay uncrossed.
import ./drawing { wall_gap }
import ./geometry { Point, Segment, sheet_size }
import ./grid { Area, Id, Margin }
import ./mesh { Mesh, Node }
import ./shapes { node_spacing }
import ./vector { Vector }

// The two ends of the Fold width slider.
pub const narrowest_reach = 360
pub const widest_reach = 1000

// How far away a node can feel others. Folds settle at about three quarters of this apart. It goes
// below the slider's end because sheets are saved with it, and one with as little as 300 has always
// opened.
pub type Reach = Int where 300 <= it <= widest_reach

// These strengths were tuned by eye.
const repulsion = 36.0
const springiness = 0.3
const stiffness = 0.25

// A node that feels more company than this has no room to grow.
const crowded_above = 1.35

// `company` is 1 on a straight line that has nothing else near it.
pub data Feeling { push: Vector, company: F64 }

pub fn Feeling.is_crowded(self) -> Bool { @company > crowded_above }

pub fn feeling_at(mesh: Mesh, id: Id, reach: Reach) -> Feeling {
  point = mesh.nodes[id].at
  (nodes, edges) = (pressure_of_nodes(mesh, point, reach), pressure_of_edges(point, reach))
  Feeling {
    push: (nodes.push + edges.push) * repulsion + tension(mesh, id),
    company: nodes.company + edges.company,
  }
}

// The push of just the nearest nodes. In a corner, those further along the walls push into it.
pub fn way_out(mesh: Mesh, id: Id) -> Vector {
  pressure_of_nodes(mesh, mesh.nodes[id].at, wall_gap).push * repulsion
}

// The way to the roomier side of the line, unless both sides are crowded.
pub fn way_aside(mesh: Mesh, id: Id, reach: Reach) -> Vector? {
  Node { at, previous, next } = mesh.nodes[id]
  along = Vector.of(mesh.nodes[next].at) - Vector.of(mesh.nodes[previous].at)
  aside = along.turned() * (F64(reach) / 2.0 / along.length())
  right = company_at(mesh, (Vector.of(at) + aside).nearest_point(), reach)
  left = company_at(mesh, (Vector.of(at) - aside).nearest_point(), reach)
  if min(left, right) > crowded_above { return none }
  if right <= left { aside } else { aside * -1.0 }
}

fn company_at(mesh: Mesh, point: Point, reach: Reach) -> F64 {
  pressure_of_nodes(mesh, point, reach).company + pressure_of_edges(point, reach).company
}

// Every node within reach pushes, whether it's of this line, another line or a wall. Growth
// spends most of its time here, and a browser runs it slower if it's written with a closure.
fn pressure_of_nodes(mesh: Mesh, point: Point, reach: Margin) -> Feeling {
  var push_x = 0.0, push_y = 0.0, company = 0.0
  block = Area.around(Segment { start: point, end: point }, reach).block()
  for row in block.top..block.bottom {
    for column in block.left..block.right {
      for other in mesh.grid.cell(column, row) {
        (x, y) = (point.x - mesh.nodes[other].at.x, point.y - mesh.nodes[other].at.y)
        if x * x + y * y >= reach * reach { continue }
        distance = F64(x * x + y * y).sqrt()
        nearness = 1.0 - distance / F64(reach)
        company += nearness
        if distance == 0.0 { continue }
        push_x += F64(x) * (nearness / distance)
        push_y += F64(y) * (nearness / distance)
      }
    }
  }

  // A longer reach takes in more nodes of each line, so each one counts for less.
  weight = node_spacing / F64(reach)
  Feeling { push: Vector { x: push_x * weight, y: push_y * weight }, company: company * weight }
}

// The edges of the sheet push like walls, for the sake of a line that has no parcel round it.
fn pressure_of_edges(point: Point, reach: Reach) -> Feeling {
  (left, right) = (edge_nearness(point.x, reach), edge_nearness(sheet_size - point.x, reach))
  (top, bottom) = (edge_nearness(point.y, reach), edge_nearness(sheet_size - point.y, reach))
  Feeling {
    push: Vector { x: left - right, y: top - bottom },
    company: left + right + top + bottom,
  }
}

fn edge_nearness(distance: Int, reach: Reach) -> F64 {
  0.8 * max(1.0 - F64(distance) / F64(reach), 0.0)
}

// A node's two links are springs, and they also try to line up with each other.
fn tension(mesh: Mesh, id: Id) -> Vector {
  node = mesh.nodes[id]
  behind = Vector.of(mesh.nodes[node.previous].at) - Vector.of(node.at)
  ahead = Vector.of(mesh.nodes[node.next].at) - Vector.of(node.at)
  is_end = node.previous == id or node.next == id
  spring(behind) + spring(ahead) + (behind + ahead) * if is_end { 0.0 } else { stiffness / 2.0 }
}

fn spring(link: Vector) -> Vector {
  length = link.length()
  if length == 0.0 { link } else { link * (springiness * (length - node_spacing) / length) }
}
