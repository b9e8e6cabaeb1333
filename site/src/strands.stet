// Takes a garden apart into plain data, and plants one from that. A line is erased in this way, so
// the mesh never has to lose a node, and whatever is put back is checked like any new line.
part of garden

// One line, with what each of its nodes has been through.
pub data Strand { outline: Outline, marks: List<Mark> }
pub data Mark { is_fixed: Bool, roomy_at: Int, fed_until: Int }

// Whether a line of one garden is a line of another, point for point and mark for mark.
pub spec fn is_same_line(before: Garden, line: Size, after: Garden, place: Size) -> Bool {
  line < before.drawing.lines.size and place < after.drawing.lines.size and {
    (was, now) = (before.drawing.lines[line], after.drawing.lines[place])
    now.role == was.role
      and now.is_closed == was.is_closed
      and now.ids.size == was.ids.size
      and every position, id in was.ids {
        twin = now.ids[position]
        after.nodes()[twin].at == before.nodes()[id].at
          and after.drawing.is_fixed[twin] == before.drawing.is_fixed[id]
          and after.buds[twin].roomy_at == before.buds[id].roomy_at
          and after.buds[twin].fed_until == before.buds[id].fed_until
      }
  }
}

// Whether a line is the one that a strand describes.
pub spec fn Garden.has_strand(self, line: Size, strand: Strand) -> Bool {
  @drawing.has_outline(line, strand.outline)
    and strand.marks.size == strand.outline.points.size
    and every position, mark in strand.marks { @has_mark(line, position, mark) }
}

// A wall is fixed whatever its marks say.
spec fn Garden.has_mark(self, line: Size, position: Size, mark: Mark) -> Bool {
  line < @drawing.lines.size and position < @drawing.lines[line].ids.size and {
    id = @drawing.lines[line].ids[position]
    @drawing.is_fixed[id] == (mark.is_fixed or @drawing.lines[line].role == :wall)
      and @buds[id].roomy_at == mark.roomy_at
      and @buds[id].fed_until == mark.fed_until
  }
}

pub fn Garden.strands(self) -> List<Strand> {
  claim result.size == @drawing.lines.size
  claim every line, strand in result { @has_strand(line, strand) }

  var strands = List<Strand>()
  for index, outline in @drawing.outlines() {
    marks = @drawing.lines[index].ids.map(id => {
      Mark {
        is_fixed: @drawing.is_fixed[id],
        roomy_at: @buds[id].roomy_at,
        fed_until: @buds[id].fed_until,
      }
    })

    strands.push(Strand { outline, marks })
  }

  strands
}

// This is none if the strands touch, or if their marks don't match their points.
pub fn Garden.from_strands(strands: [Strand], seed: Int, reach: Reach, age: Int) -> Garden? {
  claim if result is some(garden) {
    garden.drawing.lines.size == strands.size
      and garden.reach == reach
      and garden.age == age
      and every line, strand in strands { garden.has_strand(line, strand) }
  }

  var garden = Garden(seed, reach)
  garden.age = age
  for line, strand in strands {
    invariant garden.drawing.lines.size == line and garden.reach == reach and garden.age == age
    invariant every earlier in 0..line { garden.has_strand(earlier, strands[earlier]) }

    if strand.marks.size != strand.outline.points.size or not garden.plant(strand.outline) {
      return none
    }

    garden.put_marks(line, strand)
  }

  garden
}

fn Garden.put_marks(edit self, line: Size, strand: Strand) {
  proved require @drawing.has_outline(line, strand.outline)
  proved require strand.marks.size == strand.outline.points.size
  claim @has_strand(line, strand)
  claim every other in 0..@drawing.lines.size {
    other == line or is_same_line(old self, other, self, other)
  }

  for position, mark in strand.marks {
    invariant identical(@drawing.lines, old @drawing.lines)
      and identical(@drawing.mesh, old @drawing.mesh)
    invariant every earlier in 0..position { @has_mark(line, earlier, strand.marks[earlier]) }
    invariant every other in 0..@drawing.lines.size {
      other == line or is_same_line(old self, other, self, other)
    }

    id = @drawing.lines[line].ids[position]
    @drawing.set_fixed(line, position, mark.is_fixed)
    @buds[id].roomy_at = mark.roomy_at
    @buds[id].fed_until = mark.fed_until
  }
}

// Whether just that line has gone, and the others are as they were, in the same order.
pub spec fn lacks_only(before: Garden, after: Garden, erased: Size) -> Bool {
  after.drawing.lines.size == before.drawing.lines.size - 1
    and after.reach == before.reach
    and after.age == before.age
    and every line in 0..after.drawing.lines.size {
      is_same_line(before, if line < erased { line } else { line + 1 }, after, line)
    }
}

pub fn Garden.erase(edit self, line: Size) {
  claim lacks_only(old self, self, line)

  var strands = @strands()
  _ = strands.remove(line)
  seed = @rng.below(1_000_000)
  self = Garden.from_strands(strands, seed, @reach, @age) else panic("what's left can't cross")
}
