import ./garden { Garden, Sweep }
import ./outline { Outline }
import ./plot
import ./shapes
import ./slow_model { Path, gap_between, gap_to_edge, gap_within, paths_in_svg }
import ./vector { Vector }

fn mm(x: F64, y: F64) -> Vector { Vector { x, y } * 100.0 }
fn stroke(path: [Vector]) -> Outline { Outline.stroke(shapes.evenly_spaced(path, false)) }
fn box(corner: Vector, opposite: Vector) -> Outline { Outline.wall(shapes.box(corner, opposite)) }

fn planted(reach: Int, outlines: [Outline]) -> Garden {
  var garden = Garden(1, reach)
  for outline in outlines { expect garden.plant(outline) }
  garden
}

fn grow_until_full(edit garden: Garden) {
  while not garden.is_full() {
    expect garden.age < 20_000
    garden.step()
  }
}

// The lines come first, and then the walls.
fn plotted(garden: Garden) -> List<Path> { paths_in_svg(plot.svg(garden.drawing, true)) }

test "wider folds don't press two lines together, or against a fixed stretch or the wall" {
  set_time_limit(120s)
  var garden = planted(360, [
    box(mm(70.0, 70.0), mm(130.0, 130.0)),
    stroke([mm(81.0, 100.0), mm(89.0, 100.0)]),
    Outline.ring(shapes.circle(mm(115.0, 100.0), 300.0)),
  ])
  grow_until_full(edit garden)
  expect garden.brush(:fix, Sweep { from: mm(115.0, 100.0), to: mm(115.0, 100.0), radius: 1500.0 })
  before = garden.drawing
  garden.set_reach(1000)
  grow_until_full(edit garden)

  for id, is_fixed in before.is_fixed {
    expect not is_fixed or garden.drawing.at(id) == before.at(id)
  }

  [line, ring, wall] = plotted(garden)[..] else panic("it has three paths")
  expect gap_between(line, ring) >= 80.0
  expect gap_between(line, wall) >= 80.0 and gap_between(ring, wall) >= 80.0
  expect gap_within(line) >= 80.0 and gap_within(ring) >= 80.0
}

test "wider folds don't press a line with no parcel onto the edge of the sheet" {
  set_time_limit(120s)
  var garden = planted(360, [stroke([mm(96.0, 100.0), mm(104.0, 100.0)])])
  grow_until_full(edit garden)
  garden.set_reach(1000)
  grow_until_full(edit garden)
  expect gap_to_edge(plotted(garden)[0]) >= 80.0
}

test "a line that's drawn close to a wall gets no nearer to it, and still fills the parcel" {
  set_time_limit(120s)
  var garden =
    planted(640, [box(mm(70.0, 70.0), mm(130.0, 130.0)), stroke([mm(90.0, 70.3), mm(110.0, 70.3)])])
  while not garden.is_full() {
    expect garden.age < 20_000
    if garden.age < 50 or garden.age % 50 == 0 {
      expect gap_between(plotted(garden)[0], plotted(garden)[1]) >= 30.0
    }

    garden.step()
  }

  expect garden.drawing.outlines()[1].length() > 50_000.0
}
