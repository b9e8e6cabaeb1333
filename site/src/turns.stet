// What it means for a whole step of growth to jump over nothing. The nodes take turns to move, in
// the order of their ids, and then links divide, in the order of their new nodes' ids.
import ./grid { max_ids }
import ./mesh { Node, can_slide, sweeps_no_node }

pub spec fn never_jumps(before: [Node], after: [Node]) -> Bool {
  before.size <= after.size and every id in 0..before.size {
    has_only_slid(before, after, id) and has_only_bent(before, after, id)
  }
}

// A node stayed where it was, or else it slid straight to its new place over clear ground.
pub spec fn has_only_slid(before: [Node], after: [Node], id: Size) -> Bool {
  id < before.size <= after.size <= max_ids
    and (after[id].at == before[id].at or can_slide(at_turn(before, after, id), id, after[id].at))
}

// The nodes as they stood when it was one's turn to move.
pub spec fn at_turn(before: [Node], after: [Node], turn: Size) -> [Node] {
  require before.size <= after.size

  range_list(0, before.size)
    .map(id => if id < turn { Node { ..before[id], at: after[id].at } } else { before[id] })
}

// A node's link is still whole, or else it was bent out over clear ground to one new node.
pub spec fn has_only_bent(before: [Node], after: [Node], id: Size) -> Bool {
  id < before.size <= after.size <= max_ids and {
    (next, added) = (before[id].next, after[id].next)
    added == next
      or (before.size <= added < after.size
        and after[added].next == next
        and sweeps_no_node(after[..added], next, id, after[added].at))
  }
}

// Whatever happens after a node's turn has no bearing on whether it slid.
pub proof fn slides_stand(before: [Node], after: [Node], later: [Node], count: Size) {
  require count <= before.size <= after.size, before.size <= later.size <= max_ids
  require every id in 0..count {
    has_only_slid(before, after, id) and later[id].at == after[id].at
  }

  claim every id in 0..count { has_only_slid(before, later, id) }
}

// No node has moved, and only the link from `id` may have changed, by being bent.
pub spec fn bends_one(before: [Node], after: [Node], id: Size) -> Bool {
  has_only_bent(before, after, id) and every other, node in before {
    after[other].at == node.at and (other == id or after[other].next == node.next)
  }
}

// Bending a link that's still whole has no bearing on those that were bent before it.
pub proof fn bends_stand(start: [Node], before: [Node], after: [Node], bent: Size) {
  require bent < start.size <= before.size, before[bent].next == start[bent].next
  require bends_one(before, after, bent)
  require every id in 0..start.size { has_only_bent(start, before, id) }
  claim every id in 0..start.size { has_only_bent(start, after, id) }
}
