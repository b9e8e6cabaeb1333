// Nodes that are strung into chains by short straight links, no two of which ever cross.
//
// Every change is checked against the links nearby, and is refused if it would break that rule.
// Walls and growing lines are all chains here, so the one rule covers both.
import ./geometry { Point, Segment, Triangle, are_apart, folds_back, is_outside }
import ./grid { Area, Grid, Id, max_ids, nothing_is_gained_yet }

// No link reaches further than this across or down, which limits how far a check has to look.
pub const longest_link = 200

// The first node of an open chain is its own `previous`, and the last is its own `next`.
pub data Node { at: Point, previous: Id, next: Id }

// Each node has a link to its `next`. For the last node of an open chain, that's just a point.
pub data Link { from: Id, to: Id, segment: Segment }

pub type Mesh { pub readonly nodes: List<Node>, pub readonly grid: Grid }
  claim is_untangled(@nodes)
  claim is_chained(@nodes)
  claim every id in 0..@nodes.size { has_good_length(link_from(@nodes, id)) }
  claim every id, node in @nodes { @grid.has_at(id, node.at) }
  claim every id: Id {
    if @grid.has(id) { id < @nodes.size }
  }

pub spec fn is_chained(nodes: [Node]) -> Bool {
  nodes.size <= max_ids and every id, node in nodes {
    node.next < nodes.size
      and node.previous < nodes.size
      and (node.next == id or nodes[node.next].previous == id)
      and (node.previous == id or nodes[node.previous].next == id)
  }
}

pub spec fn is_untangled(nodes: [Node]) -> Bool {
  is_chained(nodes) and every a in 0..nodes.size {
    every b in 0..nodes.size {
      a == b or get_along(link_from(nodes, a), link_from(nodes, b))
    }
  }
}

pub fn link_from(nodes: [Node], id: Id) -> Link {
  next = nodes[id].next
  new_link(id, nodes[id].at, next, nodes[next].at)
}

fn new_link(from: Id, start: Point, to: Id, end: Point) -> Link {
  Link { from, to, segment: Segment { start, end } }
}

// Links that follow one another may share their joint, and any others may share nothing.
pub fn get_along(a: Link, b: Link) -> Bool {
  are_apart(a.segment, b.segment) or leads_on_to(a, b) or leads_on_to(b, a)
}

fn leads_on_to(a: Link, b: Link) -> Bool {
  a.to == b.from and not folds_back(a.segment, b.segment.end)
}

// A link is short, but never so short that two nodes are in the same place.
pub fn has_good_length(link: Link) -> Bool {
  (start, end) = (link.segment.start, link.segment.end)
  (end.x - start.x).abs() <= longest_link
    and (end.y - start.y).abs() <= longest_link
    and (start != end or link.from == link.to)
}

pub fn Mesh.new() -> Mesh {
  claim result.nodes.is_empty()

  Mesh { nodes: [], grid: Grid() }
}

// Whether there's a place for `wanted`, once the link from `replaced` has gone.
fn Mesh.fits(self, wanted: Link, replaced: Id) -> Bool {
  claim never panics
  claim if result { has_good_length(wanted) }
  claim if result {
    every id in 0..@nodes.size { id == replaced or get_along(wanted, link_from(@nodes, id)) }
  }

  has_good_length(wanted)
    and @grid.all(
      Area.around(wanted.segment, longest_link),
      id => id == replaced or get_along(wanted, link_from(@nodes, id)),
    )
}

// Whether a link that's held at `pivot` can swing its other end from `id` to `to`, and pass over no
// other node. A line that lay wholly in its way would change sides without ever being crossed.
pub spec fn sweeps_no_node(nodes: [Node], pivot: Id, id: Id, to: Point) -> Bool {
  pivot < nodes.size and id < nodes.size and every other, node in nodes {
    other == pivot
      or other == id
      or is_outside(node.at, Triangle { a: nodes[pivot].at, b: nodes[id].at, c: to })
  }
}

fn Mesh.can_swing(self, pivot: Id, id: Id, to: Point) -> Bool {
  require pivot < @nodes.size, id < @nodes.size
  claim if result { sweeps_no_node(@nodes, pivot, id, to) }

  swept = Triangle { a: @nodes[pivot].at, b: @nodes[id].at, c: to }
  @grid.all(
    Area.of(swept),
    other => other == pivot or other == id or is_outside(@nodes[other].at, swept),
  )
}

// Begins a new chain with a single node.
fn Mesh.begin_chain(edit self, at: Point) -> Bool {
  spec id = old @nodes.size
  claim if result { @nodes == old @nodes + [Node { at, previous: id, next: id }] }
  claim result or identical(self, old self)

  added = Id.of(@nodes.size) else return false
  if not @fits(new_link(added, at, added, at), added) { return false }
  @nodes.push(Node { at, previous: added, next: added })
  @grid.add(added, at)
  true
}

// Adds a node in the middle of the link from `id`, or else after the last node of an open chain.
pub fn Mesh.insert_after(edit self, id: Id, at: Point) -> Bool {
  require id < @nodes.size
  spec count = old @nodes.size
  claim if result { @nodes.size == count + 1 and @nodes[id].next == count }
  claim if result { @nodes[count].at == at }
  claim if result { sweeps_no_node(old @nodes, (old @nodes)[id].next, id, at) }
  claim if result {
    @nodes[count].next == if (old @nodes)[id].next == id { count } else { (old @nodes)[id].next }
  }

  claim every other, node in old @nodes {
    @nodes[other].at == node.at
      and (other == id or @nodes[other].next == node.next)
      and (node.previous != other or @nodes[other].previous == other)
  }

  claim result or identical(self, old self)

  added = Id.of(@nodes.size) else return false
  is_last = @nodes[id].next == id
  (next, next_at) = if is_last {
    (added, at)
  } else {
    (@nodes[id].next, @nodes[@nodes[id].next].at)
  }

  (before, after) = (new_link(id, @nodes[id].at, added, at), new_link(added, at, next, next_at))
  is_allowed = get_along(before, after)
    and @fits(before, id)
    and @fits(after, id)
    and @can_swing(@nodes[id].next, id, at)
  if not is_allowed { return false }

  @nodes.push(Node { at, previous: id, next })
  @nodes[id].next = added
  if not is_last { @nodes[next].previous = added }
  @grid.add(added, at)
  true
}

// Links the last node of an open chain to a first one.
fn Mesh.join(edit self, last: Id, first: Id) -> Bool {
  require last < @nodes.size, first < @nodes.size
  require @nodes[last].next == last, @nodes[first].previous == first
  claim @nodes.size == old @nodes.size
  claim every id, node in old @nodes {
    @nodes[id].at == node.at
      and @nodes[id].next == if result and id == last { first } else { node.next }
  }

  claim result or identical(self, old self)

  if not @fits(new_link(last, @nodes[last].at, first, @nodes[first].at), last) { return false }

  @nodes[last].next = first
  @nodes[first].previous = last
  true
}

// Adds a whole chain, whose nodes take the next ids in order, unless any part of it is refused.
// A file can have thousands, so this takes a refused one back, and doesn't try it on a copy.
pub fn Mesh.add_chain(edit self, points: [Point], is_closed: Bool) -> Bool {
  spec count = old @nodes.size
  claim result or identical(self, old self)
  claim if result {
    points.size > 0
      and @nodes.size == count + points.size
      and keeps_links(old @nodes, @nodes)
      and (every i, point in points { @nodes[count + i].at == point })
      and (every id in count..@nodes.size - 1 { @nodes[id].next == id + 1 })
      and @nodes[@nodes.size - 1].next == if is_closed { count } else { @nodes.size - 1 }
  }

  first = @nodes.size
  proof nothing_is_gained_yet(@grid, first)
  if points.is_empty() or not @begin_chain(points[0]) { return false }
  var added = 1
  while added < points.size and @insert_after(first + added - 1, points[added]) {
    invariant 1 <= added <= points.size and @nodes.size == first + added
    invariant @nodes[..first] == old @nodes
    invariant @grid.has_only_gained(old @grid, first, points[..added])

    added += 1
  }

  if added == points.size and (not is_closed or @join(first + added - 1, first)) { return true }
  @nodes.truncate(first)
  @grid.take_back(first, points[..added])
  false
}

pub fn Mesh.with_chain(self, points: [Point], is_closed: Bool) -> Mesh? {
  var mesh = copy self
  if mesh.add_chain(points, is_closed) { mesh } else { none }
}

pub spec fn keeps_links(before: [Node], after: [Node]) -> Bool {
  before.size <= after.size
    and every id, node in before { after[id].at == node.at and after[id].next == node.next }
}

// Whether a node can slide to `to` with neither it nor its links passing over anything.
pub spec fn can_slide(nodes: [Node], id: Id, to: Point) -> Bool {
  is_way_clear(nodes, id, to)
    and sweeps_no_node(nodes, nodes[id].previous, id, to)
    and sweeps_no_node(nodes, nodes[id].next, id, to)
}

// Whether a node can travel straight to `to`, and touch no other node and no link but its own.
pub spec fn is_way_clear(nodes: [Node], id: Id, to: Point) -> Bool {
  is_chained(nodes) and id < nodes.size and every other, node in nodes {
    way = Segment { start: nodes[id].at, end: to }
    obstacle = Segment {
      start: node.at,
      end: if node.next == id { node.at } else { nodes[node.next].at },
    }

    other == id or are_apart(way, obstacle)
  }
}

// A node's two links as they'd be after a move, and the way that it would go.
data Slide { before: Link, after: Link, way: Link }

// Whether a node, and the link from it, are out of the way of a slide.
fn Slide.spares(self, link: Link) -> Bool {
  (previous, id, next) = (@before.from, @way.from, @after.to)
  (place, from, to) = (link.segment.start, @way.segment.start, @way.segment.end)
  link.from == id or {
    (link.from == next or is_outside(place, Triangle { a: @after.segment.end, b: from, c: to }))
      and (link.from == previous
        or (is_outside(place, Triangle { a: @before.segment.start, b: from, c: to })
          and get_along(@before, link)
          and get_along(@after, link)
          and get_along(@way, link)))
  }
}

// All the ground that a node and its two links pass over as it moves.
pub fn Mesh.area_of_move(self, id: Id, to: Point) -> Area {
  Node { at, previous, next } = @nodes[id]
  Area.of(Triangle { a: @nodes[previous].at, b: at, c: @nodes[next].at }).including(to)
}

// Whether every link that reaches into an area is among `ids`.
pub spec fn Mesh.has_only_in(self, area: Area, ids: [Id]) -> Bool {
  (every id in ids { id < @nodes.size })
    and every id, node in @nodes { ids.has(id) or area.misses(node.at, @nodes[node.next].at) }
}

fn Mesh.is_spared_by(self, slide: Slide, touched: Area, nearby: [Id]) -> Bool {
  proved require slide.before.segment.end == slide.way.segment.end
  proved require slide.after.segment.start == slide.way.segment.end
  proved require touched.has(slide.before.segment.start), touched.has(slide.after.segment.end)
  proved require touched.has(slide.way.segment.start), touched.has(slide.way.segment.end)
  proved require @has_only_in(touched, nearby)
  claim never panics
  claim if result {
    every id in 0..@nodes.size { slide.spares(link_from(@nodes, id)) }
  }

  nearby.all(
    id => touched.misses(@nodes[id].at, @nodes[@nodes[id].next].at)
      or slide.spares(link_from(@nodes, id))
  )
}

// Growth moves nearly every node in every step, so it finds the links nearby just once, for this
// and for checks of its own.
pub fn Mesh.move(edit self, id: Id, to: Point, nearby: [Id]) -> Bool {
  require id < @nodes.size
  proved require @has_only_in(@area_of_move(id, to), nearby)
  claim if result {
    @nodes == (old @nodes).with_item_at(id, Node { ..(old @nodes)[id], at: to })
  }

  claim if result { can_slide(old @nodes, id, to) }
  claim result or identical(self, old self)

  (from, previous, next) = (@nodes[id].at, @nodes[id].previous, @nodes[id].next)
  behind = if previous == id { to } else { @nodes[previous].at }
  ahead = if next == id { to } else { @nodes[next].at }
  (before, after) = (new_link(previous, behind, id, to), new_link(id, to, next, ahead))
  way = new_link(id, from, id, to)
  is_allowed = get_along(before, after)
    and (previous == id or are_apart(way.segment, Segment { start: behind, end: behind }))
    and has_good_length(before)
    and has_good_length(after)
    and has_good_length(way)
    and @is_spared_by(Slide { before, after, way }, @area_of_move(id, to), nearby)
  if not is_allowed { return false }

  @nodes[id].at = to
  @grid.move(id, from, to)
  true
}
