// The room that growth has to leave round a line. A place that's too narrow already, because it was
// drawn or kept that way, may widen but never narrows.
part of drawing

// Two widths of a plotter's pen, from center to center.
const line_gap = 80

// A wall gets more, so that paper shows beside the widest painted line. So does the sheet's edge.
pub const wall_gap = 160

// A link needn't keep clear of the two on either side of it. So that those are never more than 5 mm
// away along the line, growth stretches no link beyond a third of that.
const longest_stretch = 166

// No two links are nearer than they may be, no node is nearer to the edge, and no link is longer,
// unless that was so before and has got no worse.
pub spec fn keeps_clear(before: Drawing, after: Drawing) -> Bool {
  (every a: Id {
    every b: Id { after.squeeze(a, b) <= before.squeeze(a, b) }
  })
    and every id: Id {
      after.strain(id).across <= before.strain(id).across
        and after.strain(id).down <= before.strain(id).down
        and after.strain(id).length <= before.strain(id).length
    }
}

// Whether there's no narrow place at all, which `keeps_clear` then keeps true.
pub spec fn Drawing.is_clear(self) -> Bool {
  every a: Id {
    @strain(a) == Strain {} and every b: Id { @squeeze(a, b) == 0 }
  }
}

// What that comes to for lines as they're plotted. Every line's segments are under a third of 5 mm
// long, and are 1.6 mm from the edge and the walls, and 0.8 mm from all others but the two before
// and the two after.
pub spec fn have_room(outlines: [Outline]) -> Bool {
  every a, line in outlines {
    line.role == :wall or every i, point in line.points {
      160 <= point.x <= 19_840
        and 160 <= point.y <= 19_840
        and 9 * squared_length(line.segment(i)) < 500 * 500
        and every b, other in outlines {
          every j in 0..other.points.size {
            (a == b and (comes_soon_after(line, i, j) or comes_soon_after(line, j, i)))
              or shortfall(
                line.segment(i),
                other.segment(j),
                if other.role == :wall { 160 } else { 80 },
              ) == 0
          }
        }
    }
  }
}

spec fn comes_soon_after(line: Outline, i: Size, j: Size) -> Bool {
  next = following(i, line.points.size, line.is_closed)
  j == i or j == next or j == following(next, line.points.size, line.is_closed)
}

// How much too near two links are. It's 0 if they have room, or if one isn't there yet.
pub spec fn Drawing.squeeze(self, a: Id, b: Id) -> Int {
  if a >= @mesh.nodes.size or b >= @mesh.nodes.size or @are_neighbors(a, b) { return 0 }
  if @is_wall[a] and @is_wall[b] { return 0 }
  shortfall(@link(a), @link(b), max(@gap_round(a), @gap_round(b)))
}

// How much too near a line's node is to the sheet's edges, and how much too long its link is.
pub data Strain { across: Int = 0, down: Int = 0, length: Int = 0 }

pub spec fn Drawing.strain(self, id: Id) -> Strain {
  if id >= @mesh.nodes.size or @is_wall[id] { return Strain {} }
  Strain {
    across: edge_shortfall(@at(id).x),
    down: edge_shortfall(@at(id).y),
    length: excess_length(@link(id)),
  }
}

// Like `excess_length`, this is in squared units, which keeps it a whole number.
fn shortfall(a: Segment, b: Segment, gap: Margin) -> Int {
  claim result >= 0

  if is_beyond(a, b, gap) or is_beyond(b, a, gap) { return 0 }
  max(gap * gap - squared_gap(a, b), 0)
}

fn is_beyond(a: Segment, b: Segment, gap: Margin) -> Bool {
  max(a.start.x, a.end.x) + gap <= min(b.start.x, b.end.x)
    or max(a.start.y, a.end.y) + gap <= min(b.start.y, b.end.y)
}

fn edge_shortfall(coordinate: Coordinate) -> Int {
  max(wall_gap - min(coordinate, sheet_size - coordinate), 0)
}

fn excess_length(segment: Segment) -> Int {
  max(squared_length(segment) - longest_stretch * longest_stretch, 0)
}

fn Drawing.link(self, id: Id) -> Segment { link_from(@mesh.nodes, id).segment }

fn Drawing.gap_round(self, id: Id) -> Margin {
  if @is_wall[id] { wall_gap } else { line_gap }
}

fn Drawing.are_neighbors(self, a: Id, b: Id) -> Bool {
  a == b or @leads_to(a, b) or @leads_to(b, a)
}

// Whether `later` is one of the two links after `id`.
fn Drawing.leads_to(self, id: Id, later: Id) -> Bool {
  next = @mesh.nodes[id].next
  next == later or @mesh.nodes[next].next == later
}
