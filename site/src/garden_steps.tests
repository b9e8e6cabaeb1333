// Steps and questions that are shared by the tests that grow a garden without a page.
import ./forces { Reach }
import ./garden { Garden, Sweep }
import ./outline { Outline }
import ./shape_samples { path_of }
import ./slow_model { Path }
import ./vector { Vector }

// No garden in these tests takes nearly this many steps to fill.
const most_steps = 20_000

pub fn planted(outlines: [Outline], reach: Reach = 550, seed: Int = 1) -> Garden {
  var garden = Garden(seed, reach)
  for outline in outlines { expect garden.plant(outline) }
  garden
}

// Loop on this, so that growth that never ends fails the test and doesn't hang it.
pub fn is_still_growing(garden: Garden) -> Bool {
  expect garden.age < most_steps
  not garden.is_full()
}

pub fn grow_until_full(edit garden: Garden) {
  while is_still_growing(garden) { garden.step() }
}

// A click of a brush.
pub fn dab(center: Vector, radius: F64) -> Sweep { Sweep { from: center, to: center, radius } }

pub fn paths_of(garden: Garden) -> List<Path> { garden.drawing.outlines().map(path_of) }
