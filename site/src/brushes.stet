// The brushes, which change how a stretch of line grows and never where it is.
part of garden

pub type Brush = feed | fix | wash

// Food lasts for this many steps, and meanwhile a link divides this many times as often.
pub const food_steps = 600
const food_boost = 8

// The ground that a brush covers as it goes from one place to the next.
pub data Sweep { from: Vector, to: Vector, radius: F64 }

pub fn Sweep.covers(self, place: Vector) -> Bool {
  (way, offset) = (@to - @from, place - @from)
  along = if way.dot(way) == 0.0 { 0.0 } else { (offset.dot(way) / way.dot(way)).clamp(0.0, 1.0) }
  (offset - way * along).length() <= @radius
}

pub fn Garden.is_fed(self, id: Id) -> Bool { @buds[id].fed_until > @age }

// Whether a node is as a brush should leave it.
spec fn is_brushed(
  before: Garden,
  after: Garden,
  brush: Brush,
  sweep: Sweep,
  role: Role,
  id: Id,
) -> Bool {
  id < before.buds.size
    and id < after.buds.size
    and if role == :wall or not sweep.covers(Vector.of(before.drawing.at(id))) {
      is_untouched(before, after, id)
    } else {
      match brush {
        :fix => after.drawing.is_fixed[id]
        :wash => not after.drawing.is_fixed[id] and not after.is_fed(id)
        :feed => if before.drawing.is_fixed[id] {
          after.drawing.is_fixed[id]
        } else {
          after.is_fed(id) and not after.drawing.is_fixed[id]
        }
      }
    }
}

spec fn is_untouched(before: Garden, after: Garden, id: Id) -> Bool {
  id < before.buds.size
    and id < after.buds.size
    and after.drawing.is_fixed[id] == before.drawing.is_fixed[id]
    and after.buds[id] == before.buds[id]
}

// Returns false if the brush changed nothing.
pub fn Garden.brush(edit self, brush: Brush, sweep: Sweep) -> Bool {
  claim identical(@drawing.mesh, old @drawing.mesh)
    and identical(@drawing.lines, old @drawing.lines)

  claim every line in @drawing.lines {
    every id in line.ids { is_brushed(old self, self, brush, sweep, line.role, id) }
  }

  var has_changed = false
  for line in 0..@drawing.lines.size {
    if @drawing.lines[line].role == :wall { continue }
    for position in 0..@drawing.lines[line].ids.size {
      invariant every index, other in @drawing.lines {
        every at, id in other.ids {
          if index < line or (index == line and at < position) {
            is_brushed(old self, self, brush, sweep, other.role, id)
          } else {
            is_untouched(old self, self, id)
          }
        }
      }

      place = Vector.of(@drawing.at(@drawing.lines[line].ids[position]))
      if sweep.covers(place) and @brush_node(brush, line, position) { has_changed = true }
    }
  }

  if has_changed { @quiet_steps = 0 }
  has_changed
}

fn Garden.brush_node(edit self, brush: Brush, line: Size, position: Size) -> Bool {
  id = @drawing.lines[line].ids[position]
  was = (@drawing.is_fixed[id], max(@buds[id].fed_until, @age))
  (is_fixed, fed_until) = match brush {
    :feed if @drawing.is_fixed[id] => was
    :feed => (false, @age + food_steps)
    :fix => (true, @age)
    :wash => (false, @age)
  }

  @drawing.set_fixed(line, position, is_fixed)
  @buds[id].fed_until = fed_until
  (is_fixed, fed_until) != was
}
