// Lemmas for `keeps_clear`.
part of drawing

spec fn is_clear_move(before: Drawing, after: Drawing, id: Id, to: Point, nearby: [Id]) -> Bool {
  id < before.mesh.nodes.size
    and not before.is_wall[id]
    and after.is_wall == before.is_wall
    and after.mesh.nodes
      == before.mesh.nodes.with_item_at(id, Node { ..before.mesh.nodes[id], at: to })
    and before.has_only_near(before.mesh.area_of_move(id, to), nearby)
    and before.can_move(id, to, nearby)
}

proof fn move_keeps_clear(before: Drawing, after: Drawing, id: Id, to: Point, nearby: [Id]) {
  require is_clear_move(before, after, id, to, nearby)
  claim keeps_clear(before, after)

  prove every a: Id {
    every b: Id { after.squeeze(a, b) <= before.squeeze(a, b) }
  } by {
    move_spares_pair(before, after, id, to, nearby, a, b)
    move_spares_pair(before, after, id, to, nearby, b, a)
    squeeze_is_mutual(before, a, b)
  }
}

// If only `b` is one of the node's two links, the same is said with the two swapped.
proof fn move_spares_pair(
  before: Drawing,
  after: Drawing,
  id: Id,
  to: Point,
  nearby: [Id],
  a: Id,
  b: Id,
) {
  require is_clear_move(before, after, id, to, nearby)

  spec own = [id, before.mesh.nodes[id].previous]
  claim if own.has(a) or not own.has(b) { after.squeeze(a, b) <= before.squeeze(a, b) }

  if a >= before.mesh.nodes.size or b >= before.mesh.nodes.size { return }
  prove after.are_neighbors(a, b) == before.are_neighbors(a, b)
  if before.are_neighbors(a, b) or (own.has(b) and not own.has(a)) { return }
  prove after.link(b) == before.link(b)
  if own.has(a) {
    prove not before.is_wall[a]
    if nearby.has(b) {
      prove before.spares(a, after.link(a), b)
    } else {
      far_link_is_clear(before, before.mesh.area_of_move(id, to), after.link(a), b)
    }
  } else {
    prove after.link(a) == before.link(a)
  }
}

proof fn far_link_is_clear(drawing: Drawing, area: Area, segment: Segment, other: Id) {
  require other < drawing.mesh.nodes.size, drawing.stays_off(other, area)
  require area.has(segment.start), area.has(segment.end)
  claim drawing.is_clear_of(segment, other)
}

proof fn squeeze_is_mutual(drawing: Drawing, a: Id, b: Id) {
  claim drawing.squeeze(a, b) == drawing.squeeze(b, a)
}

spec fn is_clear_division(before: Drawing, after: Drawing, id: Id, at: Point) -> Bool {
  (nodes, added) = (before.mesh.nodes, before.mesh.nodes.size)
  id < added
    and not before.is_wall[id]
    and after.is_wall == before.is_wall + [false]
    and after.mesh.nodes.size == added + 1
    and after.mesh.nodes[id].next == added
    and after.mesh.nodes[added].at == at
    and after.mesh.nodes[added].next == nodes[id].next
    and before.can_divide(id, at)
    and every other, node in nodes {
      after.mesh.nodes[other].at == node.at
        and (other == id or after.mesh.nodes[other].next == node.next)
    }
}

proof fn division_keeps_clear(before: Drawing, after: Drawing, id: Id, at: Point) {
  require is_clear_division(before, after, id, at)
  claim keeps_clear(before, after)

  count = before.mesh.nodes.size
  prove every a in 0..count { a == id or after.link(a) == before.link(a) }
  prove every b: Id { after.squeeze(id, b) == 0 and after.squeeze(count, b) == 0 } by {
    halves_are_clear(before, after, id, at, b)
  }

  prove every a in 0..count {
    every b in 0..count {
      a == id or b == id or after.squeeze(a, b) <= before.squeeze(a, b)
    }
  } by {
    squeeze_is_mutual(after, a, b)
  }

  prove every a: Id {
    every b: Id { after.squeeze(a, b) <= before.squeeze(a, b) }
  } by {
    squeeze_is_mutual(after, a, b)
  }
}

proof fn halves_are_clear(before: Drawing, after: Drawing, id: Id, at: Point, b: Id) {
  require is_clear_division(before, after, id, at)

  spec added = before.mesh.nodes.size
  claim after.squeeze(id, b) == 0 and after.squeeze(added, b) == 0

  if b >= added or b == id { return }
  whole = before.link(id)
  area = Area.of(Triangle { a: whole.start, b: at, c: whole.end })
  prove after.link(b) == before.link(b)
  prove after.link(id) == Segment { start: whole.start, end: at }
  prove after.link(added) == Segment { start: at, end: whole.end }
  if before.stays_off(b, area) {
    far_link_is_clear(before, area, after.link(id), b)
    far_link_is_clear(before, area, after.link(added), b)
  } else {
    prove before.links_near(area).has(b)
  }

  (previous, next) = (before.mesh.nodes[id].previous, before.mesh.nodes[id].next)
  prove if b == previous or b == next or before.leads_to(id, b) { after.are_neighbors(added, b) }

  prove after.are_neighbors(id, b) or before.is_clear_of(after.link(id), b)
  prove after.are_neighbors(added, b) or before.is_clear_of(after.link(added), b)
}
