import ./shape_samples { ring }
import ./shapes
import ./vector { Vector }

fn ring_at(x: F64) -> Outline { ring(Vector { x, y: 10000.0 }, 400.0) }

fn with_rings(xs: [F64]) -> Artwork {
  var artwork = Artwork { garden: Garden(3, 600) }
  expect artwork.garden.plant(
    Outline.wall(shapes.circle(Vector { x: 10000.0, y: 10000.0 }, 9000.0))
  )
  for x in xs { expect artwork.garden.plant(ring_at(x)) }
  artwork
}

test "the layers begin with the seed, and each is an outline that the line really had" {
  var artwork = with_rings([10000.0])
  var sizes = List<Int>()
  for _ in 0..900 {
    before = artwork.garden.drawing.outlines()[1]
    if not artwork.step() { continue }
    [kept] = artwork.layers[artwork.layers.size - 1].outlines[..] else panic("it has one line")
    expect kept.is_closed and kept.points.all(point => before.points.has(point))
    expect kept.length() > 0.9 * before.length()
    sizes.push(before.points.size)
  }

  // The seed has 25 nodes, and square roots of 5, 8, 11 and 14 are a few nodes short of these.
  expect sizes.size == artwork.layers.size and sizes.size >= 4
  expect sizes[0] == 25
    and 64 <= sizes[1] <= 70
    and 121 <= sizes[2] <= 135
    and 196 <= sizes[3] <= 220
}

test "erasing a line takes its earlier outlines too, and nobody else's" {
  var artwork = with_rings([4000.0, 10000.0])
  for _ in 0..400 { _ = artwork.step() }
  expect artwork.garden.plant(ring_at(16000.0))
  for _ in 0..400 { _ = artwork.step() }

  // Which of the three thirds of the sheet each outline is in.
  count = artwork.layers.size
  artwork.erase(2)
  artwork.erase(0)
  thirds = artwork.layers.map(layer => layer.outlines.map(outline => outline.points[0].x / 7000))
  expect thirds.size == count and thirds[0] == [0] and thirds[count - 1] == [0, 2]

  artwork.erase(0)
  expect artwork.layers.size < count and artwork.layers.all(layer => layer.outlines.size == 1)
  artwork.erase(0)
  expect artwork.layers.is_empty()
}
