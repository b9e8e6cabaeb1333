// Ready-made sheets to begin from.
import ./forces { Reach }
import ./garden { Garden }
import ./geometry { units_per_mm }
import ./inks { Ink }
import ./outline { Outline }
import ./shapes
import ./vector { Vector }

pub table Starter | label: Str   | ink: Ink | reach: Reach {
  stroke          | "One stroke" | :reef    | 660
}

pub fn Starter.outlines(self) -> List<Outline> {
  match self {
    :stroke => [
      Outline.wall(shapes.box(mm(14, 14), mm(186, 186))),
      stroke(mm(85, 100), mm(115, 100)),
    ]
  }
}

pub fn Starter.garden(self, seed: Int) -> Garden {
  var garden = Garden(seed, @reach)
  for outline in @outlines() {
    if not garden.plant(outline) { panic("a starter's lines don't touch") }
  }

  garden
}

fn mm(x: F64, y: F64) -> Vector { Vector { x, y } * F64(units_per_mm) }

fn stroke(from: Vector, to: Vector) -> Outline {
  Outline.stroke(shapes.evenly_spaced([from, to], false))
}
