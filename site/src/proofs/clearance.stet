// Lemmas for `keeps_clear`.
part of drawing

spec fn is_clear_move(before: Drawing, after: Drawing, id: Id, to: Point, nearby: [Id]) -> Bool {
  id < before.mesh.nodes.size
    and not before.is_wall[id]
    and after.is_wall == before.is_wall
    and identical(after.lines, before.lines)
    and after.mesh.nodes
      == before.mesh.nodes.with_item_at(id, Node { ..before.mesh.nodes[id], at: to })
    and before.has_only_near(before.mesh.area_of_move(id, to), nearby)
    and before.can_move(id, to, nearby)
}

proof fn move_keeps_clear(before: Drawing, after: Drawing, id: Id, to: Point, nearby: [Id]) {
  require is_clear_move(before, after, id, to, nearby)
  claim keeps_clear(before, after)

  prove every a: Id {
    every b: Id { after.squeeze(a, b) <= before.squeeze(a, b) }
  } by {
    move_spares_pair(before, after, id, to, nearby, a, b)
    move_spares_pair(before, after, id, to, nearby, b, a)
    squeeze_is_mutual(before, a, b)
  }

  prove every a: Id {
    every wall: Size { after.wall_squeeze(a, wall) <= before.wall_squeeze(a, wall) }
  } by {
    move_spares_wall(before, after, id, to, nearby, a, wall)
  }
}

proof fn move_spares_wall(
  before: Drawing,
  after: Drawing,
  id: Id,
  to: Point,
  nearby: [Id],
  a: Id,
  wall: Size,
) {
  require is_clear_move(before, after, id, to, nearby)
  claim after.wall_squeeze(a, wall) <= before.wall_squeeze(a, wall)

  if not before.is_living(a) or wall >= before.lines.size or before.lines[wall].role != :wall {
    return
  }

  prove every b in before.lines[wall].ids {
    after.pressure(after.link(a), b) <= before.wall_squeeze(a, wall)
  } by {
    prove after.link(b) == before.link(b)
    prove after.pressure(after.link(a), b) == before.pressure(after.link(a), b)
    if a == id or a == before.mesh.nodes[id].previous {
      if nearby.has(b) {
        prove before.spares(a, before.link(a), after.link(a), b)
        sparing_keeps_off_wall(before, a, after.link(a), wall, b)
      } else {
        far_link_is_clear(before, before.mesh.area_of_move(id, to), after.link(a), b)
      }
    } else {
      prove after.link(a) == before.link(a)
    }
  }
}

proof fn sparing_keeps_off_wall(drawing: Drawing, id: Id, wanted: Segment, wall: Size, other: Id) {
  require drawing.is_living(id), wall < drawing.lines.size, drawing.lines[wall].role == :wall
  require drawing.lines[wall].ids.has(other), drawing.spares(id, drawing.link(id), wanted, other)
  claim drawing.pressure(wanted, other) <= drawing.wall_squeeze(id, wall)

  wall_goes_on(drawing, wall, other)
  (node, worst) = (drawing.mesh.nodes[other], drawing.wall_squeeze(id, wall))
  prove drawing.is_wall[other] and not drawing.are_neighbors(id, other)
  prove drawing.pressure(drawing.link(id), other) <= worst
  prove drawing.pressure(drawing.link(id), node.previous) <= worst
  prove drawing.pressure(drawing.link(id), node.next) <= worst
}

// The links on both sides of one of a wall's are that wall's too.
proof fn wall_goes_on(drawing: Drawing, wall: Size, id: Id) {
  require wall < drawing.lines.size, drawing.lines[wall].role == :wall

  spec ids = drawing.lines[wall].ids

  require ids.has(id)

  claim ids.has(drawing.mesh.nodes[id].next) and ids.has(drawing.mesh.nodes[id].previous)

  corners = drawing.lines[wall].ids
  prove every position, other in corners {
    drawing.mesh.nodes[other].previous
      == corners[if position == 0 { corners.size - 1 } else { position - 1 }]
  }
}

// If only `b` is one of the node's two links, the same is said with the two swapped.
proof fn move_spares_pair(
  before: Drawing,
  after: Drawing,
  id: Id,
  to: Point,
  nearby: [Id],
  a: Id,
  b: Id,
) {
  require is_clear_move(before, after, id, to, nearby)

  spec own = [id, before.mesh.nodes[id].previous]
  claim if own.has(a) or not own.has(b) { after.squeeze(a, b) <= before.squeeze(a, b) }

  if a >= before.mesh.nodes.size or b >= before.mesh.nodes.size { return }
  prove after.are_neighbors(a, b) == before.are_neighbors(a, b)
  if before.are_neighbors(a, b) or (own.has(b) and not own.has(a)) { return }
  prove after.link(b) == before.link(b)
  if own.has(a) {
    prove not before.is_wall[a]
    if nearby.has(b) {
      prove before.spares(a, before.link(a), after.link(a), b)
    } else {
      far_link_is_clear(before, before.mesh.area_of_move(id, to), after.link(a), b)
    }
  } else {
    prove after.link(a) == before.link(a)
  }
}

proof fn far_link_is_clear(drawing: Drawing, area: Area, segment: Segment, other: Id) {
  require other < drawing.mesh.nodes.size, drawing.stays_off(other, area)
  require area.has(segment.start), area.has(segment.end)
  claim drawing.is_clear_of(segment, other)
}

proof fn squeeze_is_mutual(drawing: Drawing, a: Id, b: Id) {
  claim drawing.squeeze(a, b) == drawing.squeeze(b, a)
}

spec fn is_clear_division(before: Drawing, after: Drawing, id: Id, at: Point) -> Bool {
  (nodes, added) = (before.mesh.nodes, before.mesh.nodes.size)
  id < added
    and not before.is_wall[id]
    and after.is_wall == before.is_wall + [false]
    and after.lines.size == before.lines.size
    and (every index, line in before.lines {
      after.lines[index].role == line.role
        and (line.role == :living or after.lines[index].ids == line.ids)
    })
    and after.mesh.nodes.size == added + 1
    and after.mesh.nodes[id].next == added
    and after.mesh.nodes[added].at == at
    and after.mesh.nodes[added].next == nodes[id].next
    and before.can_divide(id, at)
    and every other, node in nodes {
      after.mesh.nodes[other].at == node.at
        and (other == id or after.mesh.nodes[other].next == node.next)
    }
}

proof fn division_keeps_clear(before: Drawing, after: Drawing, id: Id, at: Point) {
  require is_clear_division(before, after, id, at)
  claim keeps_clear(before, after)

  count = before.mesh.nodes.size
  prove every a in 0..count { a == id or after.link(a) == before.link(a) }
  prove every b: Id { after.squeeze(id, b) == 0 and after.squeeze(count, b) == 0 } by {
    halves_are_clear(before, after, id, at, b)
  }

  prove every a in 0..count {
    every b in 0..count {
      a == id or b == id or after.squeeze(a, b) <= before.squeeze(a, b)
    }
  } by {
    squeeze_is_mutual(after, a, b)
  }

  prove every a: Id {
    every b: Id { after.squeeze(a, b) <= before.squeeze(a, b) }
  } by {
    squeeze_is_mutual(after, a, b)
  }

  prove every a: Id {
    every wall: Size { after.wall_squeeze(a, wall) <= before.wall_squeeze(a, wall) }
  } by {
    division_spares_wall(before, after, id, at, a, wall)
  }
}

proof fn division_spares_wall(
  before: Drawing,
  after: Drawing,
  id: Id,
  at: Point,
  a: Id,
  wall: Size,
) {
  require is_clear_division(before, after, id, at)
  claim after.wall_squeeze(a, wall) <= before.wall_squeeze(a, wall)

  if not after.is_living(a) or wall >= before.lines.size or before.lines[wall].role != :wall {
    return
  }

  prove every b in before.lines[wall].ids {
    after.pressure(after.link(a), b) <= before.wall_squeeze(a, wall)
  } by {
    prove after.link(b) == before.link(b) and not after.are_neighbors(a, b)
    if a == id or a == before.mesh.nodes.size {
      halves_are_clear(before, after, id, at, b)
    } else {
      prove after.link(a) == before.link(a)
    }
  }
}

proof fn halves_are_clear(before: Drawing, after: Drawing, id: Id, at: Point, b: Id) {
  require is_clear_division(before, after, id, at)

  spec added = before.mesh.nodes.size
  claim if b <= added {
    after.are_neighbors(id, b) or after.is_clear_of(after.link(id), b)
  }

  claim if b <= added {
    after.are_neighbors(added, b) or after.is_clear_of(after.link(added), b)
  }

  if b >= added or b == id { return }
  whole = before.link(id)
  area = Area.of(Triangle { a: whole.start, b: at, c: whole.end })
  prove after.link(b) == before.link(b)
  prove after.link(id) == Segment { start: whole.start, end: at }
  prove after.link(added) == Segment { start: at, end: whole.end }
  if before.stays_off(b, area) {
    far_link_is_clear(before, area, after.link(id), b)
    far_link_is_clear(before, area, after.link(added), b)
  } else {
    prove before.links_near(area).has(b)
  }

  (previous, next) = (before.mesh.nodes[id].previous, before.mesh.nodes[id].next)
  prove if b == previous or b == next or before.leads_to(id, b) { after.are_neighbors(added, b) }

  prove after.are_neighbors(id, b) or before.is_clear_of(after.link(id), b)
  prove after.are_neighbors(added, b) or before.is_clear_of(after.link(added), b)
}

pub proof fn clear_outlines_have_clearance(drawing: Drawing, outlines: [Outline]) {
  require drawing.is_clear(), outlines.size == drawing.lines.size
  require every line, outline in outlines { drawing.has_outline(line, outline) }
  claim have_clearance(outlines)

  prove every a, line in outlines {
    every i in 0..line.points.size { line.segment(i) == drawing.link(drawing.lines[a].ids[i]) }
  }

  prove every a, line in outlines {
    every i in 0..line.points.size {
      every b, other in outlines {
        every j in 0..other.points.size {
          line.role == :wall or have_gap(line, i, other, j, a == b)
        }
      }
    }
  } by {
    (id, obstacle) = (drawing.lines[a].ids[i], drawing.lines[b].ids[j])
    prove line.segment(i) == drawing.link(id) and other.segment(j) == drawing.link(obstacle)
    prove drawing.wall_squeeze(id, b) == 0 and drawing.squeeze(id, obstacle) == 0
    prove if drawing.are_neighbors(id, obstacle) {
      a == b and (comes_soon_after(line, i, j) or comes_soon_after(line, j, i))
    }
  }
}
