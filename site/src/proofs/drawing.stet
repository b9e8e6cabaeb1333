// Lemmas for the claims in drawing.stet.
part of drawing

// What each change keeps, any run of changes keeps too.
pub proof fn lines_stay_kept(first: Drawing, second: Drawing, third: Drawing) {
  about keeps_lines(first, second), keeps_lines(second, third)

  require keeps_lines(first, second), keeps_lines(second, third)

  claim keeps_lines(first, third)

  prove every index, line in first.lines {
    ids_below(third.lines[index].ids, first.mesh.nodes.size) == line.ids
  } by {
    lower_limit_decides(third.lines[index].ids, first.mesh.nodes.size, second.mesh.nodes.size)
  }
}

proof fn lower_limit_decides(ids: [Id], low: Int, high: Int) {
  require low <= high
  claim ids_below(ids_below(ids, high), low) == ids_below(ids, low)
}

proof fn new_id_is_left_out(ids: [Id], position: Size, added: Id) {
  require position <= ids.size, every id in ids { id < added }
  claim ids_below(ids[..position] + [added] + ids[position..], added) == ids
}

// The edges between a loop's points are the links of its nodes.
proof fn edges_are_links(drawing: Drawing, ring: Size) {
  require ring < drawing.lines.size, drawing.lines[ring].is_closed
  claim every i, id in drawing.lines[ring].ids {
    corner(drawing.points(ring), i + 1) == drawing.mesh.nodes[drawing.mesh.nodes[id].next].at
  }
}

proof fn link_keeps_side(drawing: Drawing, line: Size, ring: Size, position: Size) {
  require line < drawing.lines.size, ring < drawing.lines.size, line != ring
  require drawing.lines[ring].is_closed, position + 1 < drawing.lines[line].ids.size

  spec (corners, points) = (drawing.points(ring), drawing.points(line))
  claim winding(corners, points[position + 1]) == winding(corners, points[position])

  link = link_from(drawing.mesh.nodes, drawing.lines[line].ids[position])
  prove every i, id in drawing.lines[ring].ids {
    are_apart(link.segment, Segment { start: corners[i], end: corner(corners, i + 1) })
  } by {
    prove get_along(link, link_from(drawing.mesh.nodes, id))
  }

  travel_keeps_side(corners, points[position], points[position + 1])
}

spec fn is_move(before: Drawing, after: Drawing, id: Id, to: Point) -> Bool {
  identical(after.lines, before.lines)
    and can_slide(before.mesh.nodes, id, to)
    and after.mesh.nodes.size == before.mesh.nodes.size
    and every other, node in before.mesh.nodes {
      after.mesh.nodes[other].at == if other == id { to } else { node.at }
    }
}

proof fn move_keeps_sides(before: Drawing, after: Drawing, id: Id, to: Point) {
  require is_move(before, after, id, to)
  claim keeps_sides(before, after)

  prove every ring in 0..before.lines.size {
    every line in 0..before.lines.size {
      if line != ring and before.lines[ring].is_closed {
        after.winding_round(line, ring) == before.winding_round(line, ring)
      }
    }
  } by {
    move_keeps_side(before, after, id, to, line, ring)
  }
}

proof fn move_keeps_side(
  before: Drawing,
  after: Drawing,
  id: Id,
  to: Point,
  line: Size,
  ring: Size,
) {
  require is_move(before, after, id, to), line < before.lines.size, ring < before.lines.size
  require line != ring, before.lines[ring].is_closed
  claim after.winding_round(line, ring) == before.winding_round(line, ring)

  edges_are_links(before, ring)
  edges_are_links(after, ring)
  if before.lines[line].ids[0] == id {
    prove after.points(ring) == before.points(ring)
    travel_keeps_side(before.points(ring), before.points(line)[0], to)
  } else {
    sliding_keeps_side(before.points(ring), after.points(ring), before.points(line)[0])
  }
}

spec fn is_insert(before: Drawing, after: Drawing, bent: Size, position: Size, at: Point) -> Bool {
  bent < before.lines.size
    and position < before.lines[bent].ids.size
    and after.lines.size == before.lines.size
    and {
      (nodes, id) = (before.mesh.nodes, before.lines[bent].ids[position])
      sweeps_no_node(nodes, nodes[id].next, id, at)
        and is_bent_at(before.points(bent), after.points(bent), position)
        and after.points(bent)[position + 1] == at
        and every other in 0..before.lines.size {
          other == bent or after.points(other) == before.points(other)
        }
    }
}

proof fn insert_keeps_sides(
  before: Drawing,
  after: Drawing,
  bent: Size,
  position: Size,
  at: Point,
) {
  require is_insert(before, after, bent, position, at)
  claim keeps_sides(before, after)

  prove every ring in 0..before.lines.size {
    every line in 0..before.lines.size {
      if line != ring and before.lines[ring].is_closed {
        after.winding_round(line, ring) == before.winding_round(line, ring)
      }
    }
  } by {
    insert_keeps_side(before, after, bent, position, at, line, ring)
  }
}

proof fn insert_keeps_side(
  before: Drawing,
  after: Drawing,
  bent: Size,
  position: Size,
  at: Point,
  line: Size,
  ring: Size,
) {
  require is_insert(before, after, bent, position, at),
    line < before.lines.size,
    ring < before.lines.size
  require line != ring, before.lines[ring].is_closed
  claim after.winding_round(line, ring) == before.winding_round(line, ring)

  if ring == bent {
    bending_keeps_side(before.points(ring), after.points(ring), position, before.points(line)[0])
  }
}

// No new node is where an old one is, so a line's old points can be told by their places.
pub proof fn old_points_remain(before: Drawing, after: Drawing, line: Size) {
  require keeps_lines(before, after), keeps_points(before, after), line < before.lines.size

  spec drawn = before.points(line)
  claim after.points(line).filter(point => drawn.has(point)) == drawn

  (ids, count) = (after.lines[line].ids, before.mesh.nodes.size)
  prove every id in ids { drawn.has(after.mesh.nodes[id].at) == (id < count) } by {
    prove every earlier in before.lines[line].ids {
      earlier == id or after.mesh.nodes[earlier].at != after.mesh.nodes[id].at
    } by {
      nodes_have_own_places(after.mesh, earlier, id)
    }

    prove if id < count { before.lines[line].ids.has(id) }
  }

  places_of_ids_below(after.mesh.nodes, ids, count, drawn)
}

proof fn nodes_have_own_places(mesh: Mesh, a: Id, b: Id) {
  require a < mesh.nodes.size, b < mesh.nodes.size
  claim a == b or mesh.nodes[a].at != mesh.nodes[b].at
}

proof fn places_of_ids_below(nodes: [Node], ids: [Id], count: Int, drawn: [Point]) {
  require every id in ids { id < nodes.size and drawn.has(nodes[id].at) == (id < count) }
  claim ids.map(id => nodes[id].at).filter(point => drawn.has(point))
    == ids_below(ids, count).map(id => nodes[id].at)
}
