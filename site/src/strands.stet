// Takes a garden apart into plain data, and plants one from that. A line is erased in this way, so
// the mesh never has to lose a node, and whatever is put back is checked like any new line.
part of garden

// One line, with what each of its nodes has been through.
pub data Strand { outline: Outline, marks: List<Mark> }
pub data Mark { is_fixed: Bool, roomy_at: Int, fed_until: Int }

pub fn Garden.strands(self) -> List<Strand> {
  var strands = List<Strand>()
  for index, outline in @drawing.outlines() {
    marks = @drawing.lines[index].ids.map(id => {
      Mark {
        is_fixed: @drawing.is_fixed[id],
        roomy_at: @buds[id].roomy_at,
        fed_until: @buds[id].fed_until,
      }
    })

    strands.push(Strand { outline, marks })
  }

  strands
}

// This is none if the strands touch, or if their marks don't match their points.
pub fn Garden.from_strands(strands: [Strand], seed: Int, reach: Reach, age: Int) -> Garden? {
  var garden = Garden(seed, reach)
  garden.age = age
  for line, strand in strands {
    if strand.marks.size != strand.outline.points.size or not garden.plant(strand.outline) {
      return none
    }

    for position, mark in strand.marks {
      id = garden.drawing.lines[line].ids[position]
      garden.drawing.set_fixed(line, position, mark.is_fixed)
      garden.buds[id].roomy_at = mark.roomy_at
      garden.buds[id].fed_until = mark.fed_until
    }
  }

  garden
}

pub fn Garden.erase(edit self, line: Size) {
  var strands = @strands()
  _ = strands.remove(line)
  seed = @rng.below(1_000_000)
  self = Garden.from_strands(strands, seed, @reach, @age) else panic("what's left can't cross")
}

// The line or wall that comes nearest to a place, if any is within `radius` of it.
pub fn Garden.line_near(self, place: Vector, radius: F64) -> Size? {
  var nearest: Size? = none, least = radius
  for index, line in @drawing.lines {
    for id in line.ids {
      gap = (Vector.of(@drawing.at(id)) - place).length()
      if gap <= least { (nearest, least) = (some(index), gap) }
    }
  }

  nearest
}
