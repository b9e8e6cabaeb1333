// Paints earlier outlines as a stack of shaded layers.
import browser
import colors { Color }
import ./artwork { Artwork, Layer }
import ./inks { Ink, blend }
import ./look { Stacking }
import ./painting { path_of }
import ./vector { Vector }

const relief_depth = 12
const terrace_interval = 3

// One layer, and how it's to be painted. `width` is that of an open line.
pub data Coat {
  layer: Frozen<Layer>,
  loop_color: Color,
  line_color: Color,
  width: F64,
  offset: Vector = Vector {},
  has_shadow: Bool = false,
}

// The coats are in the order that they go on.
pub fn coats_for(artwork: Artwork, stacking: Stacking, ink: Ink) -> List<Coat> {
  reach = F64(artwork.garden.reach)
  match stacking {
    :off => []
    :relief => relief(artwork.layers[max(artwork.layers.size - relief_depth, 0)..], reach, ink)
    :terraces =>
      terraces(artwork.layers.chunks(terrace_interval).map(group => group[0]), reach, ink)
  }
}

// Deeper strokes are wider, so that they run together as shade and don't look like more lines.
fn relief(layers: [Frozen<Layer>], reach: F64, ink: Ink) -> List<Coat> {
  List.filled_by(layers.size, index => {
    depth = F64(layers.size - index) / F64(relief_depth)
    fade = 0.15 + 0.85 * depth.sqrt()
    Coat {
      layer: layers[index],
      loop_color: blend(ink.body, ink.deep, fade),
      line_color: blend(ink.body, ink.haze, fade),
      width: reach * (0.22 + 0.22 * depth),
      offset: Vector { x: 0.3, y: 0.75 } * (reach * depth),
    }
  })
}

// An open line is painted as wide as its folds, so that they merge into one patch.
fn terraces(layers: [Frozen<Layer>], reach: F64, ink: Ink) -> List<Coat> {
  List.filled_by(layers.size, index => {
    height = F64(index + 1) / F64(layers.size)
    Coat {
      layer: layers[layers.size - 1 - index],
      loop_color: blend(ink.body, ink.peak, height),
      line_color: blend(ink.haze, ink.body, 0.85 * height),
      width: reach * 0.95,
      has_shadow: true,
    }
  })
}

pub fn paint_coat(pen: CanvasRenderingContext2D, coat: Coat) {
  pen.save()
  pen.translate(coat.offset.x, coat.offset.y)
  if coat.has_shadow {
    // A shadow is measured in pixels, whatever the pen's scale.
    pen.shadow_color = "rgb(0 0 0 / 0.55)"
    pen.shadow_blur = F64(pen.canvas.width) / 140.0
    pen.shadow_offset_y = F64(pen.canvas.width) / 350.0
  }

  pen.stroke_style = "{coat.line_color}"
  pen.line_width = coat.width
  pen.stroke(path_of(coat.layer.outlines, outline => not outline.is_closed))
  pen.fill_style = "{coat.loop_color}"
  pen.fill(path_of(coat.layer.outlines, outline => outline.is_closed), :evenodd)
  pen.restore()
}
