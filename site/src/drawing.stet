// The walls and the living lines on the sheet, and the only two ways in which growth can change
// them: by moving a node, and by putting a new node into a line.
import ./geometry {
  Coordinate, Point, Segment, Triangle, are_apart, sheet_size, squared_gap, squared_length,
}
import ./grid { Area, Id, Margin }
import ./mesh {
  Mesh, Node, can_slide, keeps_links, link_from, longest_link, get_along, sweeps_no_node,
}
import ./outline { Outline, Role, following, never_cross }
import ./sides {
  bending_keeps_side, corner, is_bent_at, sliding_keeps_side, travel_keeps_side, winding,
}
import ./turns { bends_one }

part clearance
part proofs/clearance
part proofs/drawing

// `ids` has the line's nodes, in order along it.
pub data Line { role: Role, is_closed: Bool, ids: List<Id> }

pub type Drawing {
  pub readonly mesh: Mesh,
  pub readonly lines: List<Line>,
  pub readonly is_fixed: List<Bool>,
  pub readonly is_wall: List<Bool>,
}
  claim @is_fixed.size == @mesh.nodes.size and @is_wall.size == @mesh.nodes.size
  // Each line is one unbroken chain of the mesh, and a closed one leads back to its start.
  claim every line in @lines {
    line.ids.size >= 2 and every position, id in line.ids {
      id < @mesh.nodes.size
        and @mesh.nodes[id].next == line.ids[following(position, line.ids.size, line.is_closed)]
    }
  }
  // No node is used twice.
  claim every a, first in @lines {
    every b, second in @lines {
      every i, id in first.ids {
        every j, other in second.ids { id != other or (a == b and i == j) }
      }
    }
  }
  // `is_wall` says which nodes are a wall's, and those are all fixed.
  claim every line in @lines {
    every id in line.ids { @is_wall[id] == (line.role == :wall) }
  }
  claim every id, node in @mesh.nodes {
    @is_wall[node.next] == @is_wall[id] and (@is_fixed[id] or not @is_wall[id])
  }
  // A wall is closed, and is fixed for good.
  claim every line in @lines {
    if line.role == :wall {
      line.is_closed and every id in line.ids { @is_fixed[id] }
    }
  }

pub fn Drawing.new() -> Drawing {
  claim result.lines.is_empty() and result.mesh.nodes.is_empty()

  Drawing { mesh: Mesh(), lines: [], is_fixed: [], is_wall: [] }
}

pub fn Drawing.at(self, id: Id) -> Point { @mesh.nodes[id].at }

pub spec fn Drawing.points(self, line: Size) -> [Point] {
  require line < @lines.size

  @lines[line].ids.map(id => @mesh.nodes[id].at)
}

pub spec fn Drawing.has_outline(self, line: Size, outline: Outline) -> Bool {
  line < @lines.size
    and @lines[line].role == outline.role
    and @lines[line].is_closed == outline.is_closed
    and @lines[line].ids.size == outline.points.size
    and every position, id in @lines[line].ids { @mesh.nodes[id].at == outline.points[position] }
}

pub fn Drawing.outlines(self) -> List<Outline> {
  claim never_cross(result)
  claim result.size == @lines.size
  claim every index, line in @lines {
    result[index].role == line.role
      and result[index].is_closed == line.is_closed
      and result[index].points.size == line.ids.size
      and every position, id in line.ids { result[index].points[position] == @at(id) }
  }

  @lines.map(line => {
    Outline { role: line.role, is_closed: line.is_closed, points: line.ids.map(id => @at(id)) }
  })
}

pub fn Drawing.has_place_for(self, outline: Outline) -> Bool {
  @mesh.with_chain(outline.points, outline.is_closed) is not none
}

// Adds a line, unless it would touch itself or anything that's already there.
pub fn Drawing.add(edit self, outline: Outline) -> Bool {
  claim if result { @lines.size == old @lines.size + 1 } else { identical(self, old self) }
  claim if result { @has_outline(old @lines.size, outline) }
  claim keeps_links(old @mesh.nodes, @mesh.nodes)
  claim every index, line in old @lines { identical(@lines[index], line) }
  claim every id, is_fixed in old @is_fixed { @is_fixed[id] == is_fixed }

  is_wall = outline.role == :wall
  if outline.points.size < 2 or (is_wall and not outline.is_closed) { return false }
  first = @mesh.nodes.size
  if not @mesh.add_chain(outline.points, outline.is_closed) { return false }
  ids: List<Id> = List.filled_by(outline.points.size, position => first + position)
  @lines.push(Line { role: outline.role, is_closed: outline.is_closed, ids })
  @is_fixed.grow_by(outline.points.size, is_wall)
  @is_wall.grow_by(outline.points.size, is_wall)
  true
}

// Fixes or frees one node of a living line.
pub fn Drawing.set_fixed(edit self, line: Size, position: Size, is_fixed: Bool) {
  claim identical(@mesh, old @mesh) and identical(@lines, old @lines)
  claim keeps_lines(old self, self) and keeps_sides(old self, self) and keeps_clear(old self, self)

  if @lines[line].role == :living { @is_fixed[@lines[line].ids[position]] = is_fixed }
}

// What growth leaves alone.
pub spec fn has_only_grown(before: Drawing, after: Drawing) -> Bool {
  keeps_lines(before, after)
    and keeps_fixed(before, after)
    and fixes_nothing(before, after)
    and keeps_sides(before, after)
    and keeps_clear(before, after)
}

// There are as many lines as before, and each loop is still a loop. Without its new nodes, which
// take the later ids, a line has just the nodes that it had, in order. A wall has no new ones.
pub spec fn keeps_lines(before: Drawing, after: Drawing) -> Bool {
  after.lines.size == before.lines.size
    and after.mesh.nodes.size >= before.mesh.nodes.size
    and every index, line in before.lines {
      after.lines[index].role == line.role
        and after.lines[index].is_closed == line.is_closed
        and ids_below(after.lines[index].ids, before.mesh.nodes.size) == line.ids
        and (line.role == :living or after.lines[index].ids == line.ids)
    }
}

pub spec fn ids_below(ids: [Id], limit: Int) -> [Id] { ids.filter(id => id < limit) }

// Whatever was fixed is still fixed, is in the same place and has had nothing put after it.
pub spec fn keeps_fixed(before: Drawing, after: Drawing) -> Bool {
  after.mesh.nodes.size >= before.mesh.nodes.size and every id, node in before.mesh.nodes {
    if before.is_fixed[id] {
      after.is_fixed[id]
        and after.mesh.nodes[id].at == node.at
        and after.mesh.nodes[id].next == node.next
    }
  }
}

// No free node has become fixed, and every new one is free.
pub spec fn fixes_nothing(before: Drawing, after: Drawing) -> Bool {
  every id, is_fixed in after.is_fixed {
    if is_fixed { id < before.is_fixed.size and before.is_fixed[id] }
  }
}

pub spec fn keeps_points(before: Drawing, after: Drawing) -> Bool {
  after.mesh.nodes.size >= before.mesh.nodes.size
    and every id, node in before.mesh.nodes { after.mesh.nodes[id].at == node.at }
}

// Every line that was inside a wall or a loop still is, and every one that was outside still is.
pub spec fn keeps_sides(before: Drawing, after: Drawing) -> Bool {
  after.lines.size == before.lines.size and every ring in 0..before.lines.size {
    every line in 0..before.lines.size {
      if line != ring and before.lines[ring].is_closed {
        after.winding_round(line, ring) == before.winding_round(line, ring)
      }
    }
  }
}

// How often `ring` goes round the first point of `line`, which is 0 if that's outside it.
pub spec fn Drawing.winding_round(self, line: Size, ring: Size) -> Int {
  opaque

  require line < @lines.size, ring < @lines.size

  winding(@points(ring), @points(line)[0])
}

// The first point speaks for the whole of its line.
pub proof fn a_line_is_all_on_one_side(drawing: Drawing, line: Size, ring: Size, position: Size) {
  about drawing.winding_round(line, ring), drawing.points(line)[position]

  require line < drawing.lines.size, ring < drawing.lines.size, line != ring
  require drawing.lines[ring].is_closed, position < drawing.lines[line].ids.size

  claim winding(drawing.points(ring), drawing.points(line)[position])
    == drawing.winding_round(line, ring)

  if position > 0 {
    a_line_is_all_on_one_side(drawing, line, ring, position - 1)
    link_keeps_side(drawing, line, ring, position - 1)
  }
}

pub fn Drawing.move(edit self, id: Id, to: Point) -> Bool {
  require id < @mesh.nodes.size
  claim has_only_grown(old self, self) and @mesh.nodes.size == old @mesh.nodes.size
  claim if result { @at(id) == to and can_slide(old @mesh.nodes, id, to) }
  claim every other, node in old @mesh.nodes {
    @mesh.nodes[other].next == node.next and ((result and other == id) or @at(other) == node.at)
  }

  if @is_fixed[id] { return false }
  nearby = @links_near(@mesh.area_of_move(id, to))
  if not @can_move(id, to, nearby) or not @mesh.move(id, to, nearby) { return false }
  proof move_keeps_sides(old self, self, id, to)
  proof move_keeps_clear(old self, self, id, to, nearby)
  true
}

// Puts a new node at `at`, just after the one at `position`. It takes the next id.
pub fn Drawing.insert(edit self, line: Size, position: Size, at: Point) -> Bool {
  require line < @lines.size, position < @lines[line].ids.size
  spec id = (old @lines)[line].ids[position]
  claim has_only_grown(old self, self)
  claim if result {
    @mesh.nodes.size == old @mesh.nodes.size + 1
  } else {
    identical(self, old self)
  }

  claim if (old @mesh.nodes)[id].next != id { bends_one(old @mesh.nodes, @mesh.nodes, id) }
  claim every other, node in old @mesh.nodes {
    @at(other) == node.at and (other == id or @mesh.nodes[other].next == node.next)
  }

  earlier = @lines[line].ids[position]
  if @is_fixed[earlier] or not @can_divide(earlier, at) or not @mesh.insert_after(earlier, at) {
    return false
  }

  proof new_id_is_left_out(@lines[line].ids, position + 1, @mesh.nodes.size - 1)
  @lines[line].ids.insert(position + 1, @mesh.nodes.size - 1)
  @is_fixed.push(false)
  @is_wall.push(false)
  proof insert_keeps_sides(old self, self, line, position, at)
  proof division_keeps_clear(old self, self, earlier, at)
  true
}
