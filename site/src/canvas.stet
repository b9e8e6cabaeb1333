// Keeps the page's canvas up to date.
import browser
import ./look { Look }
import ./painting
import ./settings
import ./stacking
import ./studio

const most_pixels = 2400

// Painting more points of layers than this in one frame would make growth stutter.
const points_a_frame = 5000

var pixels = 0

// The layers change seldom and are slow to paint, so they have a canvas of their own.
var stack: HTMLCanvasElement? = none
var stack_revision = 0

// All that the canvas depends on.
data Scene { revision: Int, stack_revision: Int, look: Look, pixels: Int }

pub fn keep_painted(canvas: HTMLCanvasElement) {
  var painted: Scene? = none
  loop {
    width = F64(canvas.client_width) * window.device_pixel_ratio
    @pixels = width.round().to_int_clamped(1, most_pixels)
    scene = Scene {
      revision: studio.revision,
      stack_revision: @stack_revision,
      look: settings.look,
      pixels: @pixels,
    }

    if painted != scene {
      pen = painting.fresh_pen(canvas, @pixels)
      painting.paint_garden(pen, studio.artwork.garden, @stack, scene.look)
      painting.paint_brushwork(pen, studio.artwork.garden)
      painted = scene
    }

    _ = await Window.next_frame()
  }
}

// A new layer doesn't interrupt the painting of the stack, or in quick growth it would never
// finish.
task keep_stacked {
  run while @pixels > 0
  restart on studio.sheets_shown, settings.look.ink, settings.look.stacking, @pixels

  show_stack(none)
  var spare = painting.new_canvas()
  loop {
    painted = (studio.layers_kept, studio.artwork.garden.reach)
    await paint_stack(spare)
    shown = @stack else painting.new_canvas()
    show_stack(spare)
    spare = shown
    await until painted != (studio.layers_kept, studio.artwork.garden.reach)
  }
}

fn show_stack(canvas: HTMLCanvasElement?) {
  @stack = canvas
  @stack_revision += 1
}

fn paint_stack(canvas: HTMLCanvasElement) {
  pen = painting.fresh_pen(canvas, @pixels)
  var points = 0
  for coat in stacking.coats_for(studio.artwork, settings.look.stacking, settings.look.ink) {
    stacking.paint_coat(pen, coat)
    points += coat.layer.outlines.sum(outline => outline.points.size)
    if points > points_a_frame {
      _ = await Window.next_frame()
      points = 0
    }
  }
}
