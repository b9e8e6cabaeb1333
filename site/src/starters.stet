// Ready-made sheets to begin from.
import ./forces { Reach }
import ./garden { Garden }
import ./geometry { units_per_mm }
import ./inks { Ink }
import ./look { Stacking }
import ./outline { Outline }
import ./shapes
import ./vector { Vector }

pub table Starter | label: Str | ink: Ink   | stacking: Stacking | reach: Reach {
  stroke          | "Stroke"   | :reef      | :relief            | 640
  coral           | "Coral"    | :reef      | :terraces          | 760
  brain           | "Brain"    | :cortex    | :relief            | 600
  lettuce         | "Lettuce"  | :lettuce   | :relief            | 560
  heart           | "Heart"    | :ember     | :terraces          | 520
  tiles           | "Tiles"    | :cyanotype | :terraces          | 440
}

pub fn Starter.outlines(self) -> List<Outline> {
  match self {
    :stroke => [
      Outline.wall(shapes.box(mm(14, 14), mm(186, 186))),
      stroke(mm(85, 100), mm(115, 100)),
    ]
    :coral => [Outline.wall(shapes.circle(mm(100, 100), 9000.0)), ring(mm(100, 100))]
    :brain => hemisphere(-1.0) + hemisphere(1.0)
    :lettuce => [leaf(), ring(mm(100, 160))]
    :heart => [heart(), ring(mm(100, 105))]
    :tiles => List.filled_by(9, index => tile(index)).flat_map(outlines => outlines)
  }
}

pub fn Starter.garden(self, seed: Int) -> Garden {
  var garden = Garden(seed, @reach)
  for outline in @outlines() {
    if not garden.plant(outline) { panic("a starter's lines don't touch") }
  }

  garden
}

fn mm(x: F64, y: F64) -> Vector { Vector { x, y } * F64(units_per_mm) }
fn ring(center: Vector) -> Outline { Outline.ring(shapes.circle(center, 600.0)) }

fn stroke(from: Vector, to: Vector) -> Outline {
  Outline.stroke(shapes.evenly_spaced([from, to], false))
}

// An egg shape that's pressed flat on the side toward the middle.
fn hemisphere(side: F64) -> List<Outline> {
  wall = shapes.closed_curve(angle => {
    bulge = (26.0 + 56.0 * angle.cos()) * (1.0 + 0.12 * angle.sin())
    width = (bulge + (bulge * bulge + 40.0).sqrt()) / 2.0
    mm(100.0 + side * (0.5 + width), 100.0 + 89.0 * angle.sin())
  })

  [Outline.wall(wall), stroke(mm(100.0 + side * 34.0, 90), mm(100.0 + side * 34.0, 115))]
}

fn leaf() -> Outline {
  Outline.wall(shapes.closed_curve(angle => {
    frill = 1.0 + 0.022 * (angle * 19.0).cos() * (1.0 + angle.cos())
    mm(
      100.0 + angle.sin() * (74.0 + 22.0 * angle.cos()) * frill,
      102.0 - angle.cos() * 85.0 * frill,
    )
  }))
}

fn heart() -> Outline {
  Outline.wall(shapes.closed_curve(angle => {
    rise = 13.0 * angle.cos()
      - 5.0 * (2.0 * angle).cos()
      - 2.0 * (3.0 * angle).cos()
      - (4.0 * angle).cos()
    mm(100.0 + 78.0 * angle.sin().powi(3) + 10.0 * angle.sin(), 88.0 - 5.6 * rise)
  }))
}

// Squares that hold a stroke take turns with circles that hold a ring.
fn tile(index: Int) -> List<Outline> {
  center = mm(40.0 + 60.0 * F64(index % 3), 40.0 + 60.0 * F64(index / 3))
  if index % 2 == 1 {
    return [Outline.wall(shapes.circle(center, 2800.0)), ring(center)]
  }

  [
    Outline.wall(shapes.box(center - mm(28, 28), center + mm(28, 28))),
    stroke(center - mm(6, 6), center + mm(6, 6)),
  ]
}
