// The clearance that growth has to leave round a line. A place that's too narrow already, because
// it was drawn or kept that way, may widen but never narrows.
part of drawing

// Two widths of a plotter's pen, from center to center.
pub const line_gap = 80

// A wall gets more, so that paper shows beside the widest painted line. So does the sheet's edge.
pub const wall_gap = 160

// A link needn't keep clear of the two on either side of it. So that those are never more than 5 mm
// away along the line, growth stretches no link beyond a third of that.
const longest_stretch = 166

// No link is nearer than it may be to another or to a wall, no node is nearer to the edge, and no
// link is longer, unless that was so before and has got no worse.
pub spec fn keeps_clear(before: Drawing, after: Drawing) -> Bool {
  (every a: Id {
    every b: Id { after.squeeze(a, b) <= before.squeeze(a, b) }
  })
    and (every id: Id {
      every wall: Size {
        after.wall_squeeze(id, wall) <= before.wall_squeeze(id, wall)
      }
    })
    and every id: Id {
      after.strain(id).across <= before.strain(id).across
        and after.strain(id).down <= before.strain(id).down
        and after.strain(id).length <= before.strain(id).length
    }
}

// Whether there's no narrow place at all, which `keeps_clear` then keeps true.
pub spec fn Drawing.is_clear(self) -> Bool {
  every a: Id {
    @strain(a) == Strain {}
      and (every b: Id { @squeeze(a, b) == 0 })
      and every wall: Size { @wall_squeeze(a, wall) == 0 }
  }
}

// What that comes to for lines as they're plotted. Every line's segments are under a third of 5 mm
// long, and are 1.6 mm from the edge and the walls, and 0.8 mm from all others but the two before
// and the two after.
pub spec fn have_clearance(outlines: [Outline]) -> Bool {
  every a, line in outlines {
    line.role == :wall or every i, point in line.points {
      160 <= point.x <= 19_840
        and 160 <= point.y <= 19_840
        and 9 * squared_length(line.segment(i)) < 500 * 500
        and every b, other in outlines {
          every j in 0..other.points.size { have_gap(line, i, other, j, a == b) }
        }
    }
  }
}

spec fn have_gap(line: Outline, i: Size, other: Outline, j: Size, is_same: Bool) -> Bool {
  require i < line.points.size, j < other.points.size

  gap: Margin = if other.role == :wall { 160 } else { 80 }
  (is_same and (comes_soon_after(line, i, j) or comes_soon_after(line, j, i)))
    or shortfall(line.segment(i), other.segment(j), gap) == 0
}

spec fn comes_soon_after(line: Outline, i: Size, j: Size) -> Bool {
  next = following(i, line.points.size, line.is_closed)
  j == i or j == next or j == following(next, line.points.size, line.is_closed)
}

// How much too near two links of living lines are. It's 0 if they keep clear, or one isn't there
// yet.
pub spec fn Drawing.squeeze(self, a: Id, b: Id) -> Int {
  if not @is_living(a) or not @is_living(b) or @are_neighbors(a, b) { return 0 }
  shortfall(@link(a), @link(b), line_gap)
}

// The same for a living link and the nearest part of a wall.
pub spec fn Drawing.wall_squeeze(self, id: Id, wall: Size) -> Int {
  opaque

  spec applies = @is_living(id) and wall < @lines.size and @lines[wall].role == :wall
  claim result >= 0 and (applies or result == 0)
  claim if applies {
    (every other in @lines[wall].ids { @pressure(@link(id), other) <= result })
      and (result == 0 or any other in @lines[wall].ids { @pressure(@link(id), other) == result })
  }

  if not @is_living(id) or wall >= @lines.size or @lines[wall].role != :wall { return 0 }
  @lines[wall].ids.map(other => @pressure(@link(id), other)).max() else 0
}

spec fn Drawing.is_living(self, id: Id) -> Bool { id < @mesh.nodes.size and not @is_wall[id] }

// How much too near a line's node is to the sheet's edges, and how much too long its link is.
pub data Strain { across: Int = 0, down: Int = 0, length: Int = 0 }

pub spec fn Drawing.strain(self, id: Id) -> Strain {
  if not @is_living(id) { return Strain {} }
  Strain {
    across: edge_shortfall(@at(id).x),
    down: edge_shortfall(@at(id).y),
    length: excess_length(@link(id)),
  }
}

// Like `excess_length`, this is in squared units, which keeps it a whole number.
pub fn shortfall(a: Segment, b: Segment, gap: Margin) -> Int {
  claim result >= 0

  if is_beyond(a, b, gap) or is_beyond(b, a, gap) { return 0 }
  max(gap * gap - squared_gap(a, b), 0)
}

fn is_beyond(a: Segment, b: Segment, gap: Margin) -> Bool {
  max(a.start.x, a.end.x) + gap <= min(b.start.x, b.end.x)
    or max(a.start.y, a.end.y) + gap <= min(b.start.y, b.end.y)
}

pub fn edge_shortfall(coordinate: Coordinate) -> Int {
  max(wall_gap - min(coordinate, sheet_size - coordinate), 0)
}

fn excess_length(segment: Segment) -> Int {
  max(squared_length(segment) - longest_stretch * longest_stretch, 0)
}

fn Drawing.link(self, id: Id) -> Segment { link_from(@mesh.nodes, id).segment }

fn Drawing.gap_round(self, id: Id) -> Margin {
  if @is_wall[id] { wall_gap } else { line_gap }
}

fn Drawing.are_neighbors(self, a: Id, b: Id) -> Bool {
  a == b or @leads_to(a, b) or @leads_to(b, a)
}

// Whether `later` is one of the two links after `id`.
fn Drawing.leads_to(self, id: Id, later: Id) -> Bool {
  next = @mesh.nodes[id].next
  next == later or @mesh.nodes[next].next == later
}

// The links whose gaps reach into an area.
fn Drawing.links_near(self, area: Area) -> List<Id> {
  claim @has_only_near(area, result)

  starts = Area.around(Segment { start: area.low, end: area.high }, wall_gap + longest_link)
  @mesh.grid.filter(starts, id => not @stays_off(id, area))
}

spec fn Drawing.has_only_near(self, area: Area, ids: [Id]) -> Bool {
  (every id in ids { id < @mesh.nodes.size })
    and every id in 0..@mesh.nodes.size { ids.has(id) or @stays_off(id, area) }
}

fn Drawing.stays_off(self, id: Id, area: Area) -> Bool {
  area.misses(@at(id), @at(@mesh.nodes[id].next), @gap_round(id))
}

// Whether a node can move without making any narrow place narrower, or making a new one.
fn Drawing.can_move(self, id: Id, to: Point, nearby: [Id]) -> Bool {
  Node { at, previous, next } = @mesh.nodes[id]
  before = Segment { start: if previous == id { to } else { @at(previous) }, end: to }
  after = Segment { start: to, end: if next == id { to } else { @at(next) } }
  edge_shortfall(to.x) <= edge_shortfall(at.x)
    and edge_shortfall(to.y) <= edge_shortfall(at.y)
    and excess_length(before) <= excess_length(@link(previous))
    and excess_length(after) <= excess_length(@link(id))
    and nearby.all(other => {
      @spares(id, @link(id), after, other)
        and (previous == id or @spares(previous, @link(previous), before, other))
        // A link is judged by its nearest part, which would let its other end be pressed in too.
        and @spares(id, Segment { start: at, end: at }, Segment { start: to, end: to }, other)
    })
}

// Whether a part of the link from `id` would press no harder than it did on the one from `other`.
// It may take over a gap from the next link of a wall, or it could never slide out of a corner.
fn Drawing.spares(self, id: Id, was: Segment, wanted: Segment, other: Id) -> Bool {
  if @are_neighbors(id, other) or @is_clear_of(wanted, other) { return true }
  (pressure, node) = (@pressure(wanted, other), @mesh.nodes[other])
  pressure <= @pressure(was, other)
    or (@is_wall[other] and pressure <= @pressure(was, node.previous))
    or (@is_wall[other] and pressure <= @pressure(was, node.next))
}

fn Drawing.pressure(self, segment: Segment, other: Id) -> Int {
  shortfall(segment, @link(other), @gap_round(other))
}

fn Drawing.is_clear_of(self, segment: Segment, other: Id) -> Bool { @pressure(segment, other) == 0 }

// Whether a link has all its clearance, both as it is and with a new node in it. A narrow place
// isn't divided at all, so smoothing never makes it look wider than growth has to keep it.
pub fn Drawing.can_divide(self, id: Id, at: Point) -> Bool {
  (previous, next, whole) = (@mesh.nodes[id].previous, @mesh.nodes[id].next, @link(id))
  (first, second) = (Segment { start: whole.start, end: at }, Segment { start: at, end: whole.end })

  // A new node pushes the neighbors on its two sides a place further apart, so some of them have to
  // start keeping clear of one another.
  next != id
    and edge_shortfall(at.x) == 0
    and edge_shortfall(at.y) == 0
    and excess_length(first) == 0
    and excess_length(second) == 0
    and (previous == id or @leads_to(next, previous) or @is_clear_of(@link(previous), next))
    and @links_near(Area.of(Triangle { a: whole.start, b: at, c: whole.end })).all(other => {
      other == id or other == previous or other == next or {
        (@leads_to(other, id) or @is_clear_of(first, other))
          and (@leads_to(id, other) or @is_clear_of(second, other))
          and (@are_neighbors(id, other) or @is_clear_of(whole, other))
      }
    })
}
