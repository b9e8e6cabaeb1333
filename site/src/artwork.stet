// A garden together with the outlines that it had on the way.
import ./drawing { has_only_grown }
import ./garden { Garden, lacks_only, spares_crowded }
import ./outline { Outline }
import ./turns { never_jumps }

pub const most_layers = 48

// A layer is kept each time the square root of the lines' size goes up by this much. That square
// root follows the width of a growing patch, so the layers come out evenly spaced.
const layer_spacing = 3.0

// The living lines at one moment, in the drawing's order. It has only every second point, since
// it's just for shading.
pub data Layer { outlines: List<Outline> }

// The oldest layer is first.
pub data Artwork { garden: Garden, layers: List<Frozen<Layer>> = [] }

// Returns true if it kept a new layer.
pub fn Artwork.step(edit self) -> Bool {
  claim has_only_grown(old @garden.drawing, @garden.drawing)
  claim if (old @garden).drawing.is_clear() { @garden.drawing.is_clear() }
  claim never_jumps((old @garden).nodes(), @garden.nodes())
  claim spares_crowded(old @garden, @garden)

  is_due = @is_layer_due()
  if is_due {
    if @layers.size >= most_layers { _ = @layers.remove(0) }
    outlines = @garden.drawing.outlines().filter(outline => outline.role == :living)
    @layers.push(Frozen.of(Layer { outlines: outlines.map(halved) }))
  }

  @garden.step()
  is_due
}

fn Artwork.is_layer_due(self) -> Bool {
  last = @layers.last() else return true
  size_then = 2 * last.outlines.sum(outline => outline.points.size)
  size_now = @garden.drawing.lines.sum(line => if line.role == :living { line.ids.size } else { 0 })
  F64(size_now).sqrt() >= F64(size_then).sqrt() + layer_spacing
}

fn halved(outline: Outline) -> Outline {
  count = outline.points.size
  Outline {
    ..outline,
    points: List.filled_by(count / 2 + 1, i => outline.points[min(2 * i, count - 1)]),
  }
}

// Takes away a line, and its earlier outlines with it.
pub fn Artwork.erase(edit self, line: Size) {
  claim lacks_only(old @garden, @garden, line)

  lines = @garden.drawing.lines
  if lines[line].role == :living {
    place = lines[..line].count(earlier => earlier.role == :living)
    @layers = @layers.map(layer => Frozen.of(without(layer, place)))
    @layers.retain(layer => not layer.outlines.is_empty())
  }

  @garden.erase(line)
}

// A layer that was kept before the line was planted doesn't have it.
fn without(layer: Layer, place: Size) -> Layer {
  var outlines = layer.outlines
  if place < outlines.size { _ = outlines.remove(place) }
  Layer { outlines }
}
