// The sheet as it's shown on the page.
import browser
import ./geometry { sheet_size }
import ./hand
import ./inks { Ink, color }
import ./outline { Outline }
import ./painting
import ./settings
import ./studio
import ./vector { Vector }

pub view Easel() {
  <div
    id="sheet"
    on.pointerdown={if event.button == 0 { hand.press(event.id, place_of(event)) }}
    on.pointermove={hand.move(event.id, place_of(event))}
    on.pointerup={hand.release(event.id, place_of(event))}
    on.pointercancel={hand.lose(event.id)}
    on.pointerleave={hand.leave()}
  >
    <canvas role="img" aria-label="The sheet" on.mount={await keep_painted(element)}></canvas>
    <svg viewBox="0 0 {sheet_size} {sheet_size}" aria-hidden="true">
      if hand.draft is some(outline) { <Draft outline={outline}/> }
      if hand.tool.brush() is not none and hand.hover is some(place) {
        <circle
          class="brush"
          cx={place.x}
          cy={place.y}
          r={hand.brush_radius}
          stroke="{color(settings.ink.young)}"
        />
      }
    </svg>
  </div>
}

fn place_of(event: PointerEvent) -> Vector {
  Vector { x: event.x / event.width, y: event.y / event.height } * F64(sheet_size)
}

// What would be planted if the pointer were let go now.
view Draft(outline: Outline) {
  <path
    class="draft"
    class.refused={not studio.garden.drawing.has_place_for(outline)}
    stroke="{color(settings.ink.young)}"
    d={outline.path_data()}
  />
}

// All that the canvas depends on.
data Scene { revision: Int, ink: Ink, shows_walls: Bool, pixels: Int }

fn keep_painted(canvas: HTMLCanvasElement) {
  var painted: Scene? = none
  loop {
    pixels = (F64(canvas.client_width) * window.device_pixel_ratio).round().to_int_clamped(1, 2400)
    scene = Scene {
      revision: studio.revision,
      ink: settings.ink,
      shows_walls: settings.shows_walls,
      pixels,
    }

    if painted != scene {
      pen = painting.fresh_pen(canvas, pixels)
      painting.paint_garden(pen, studio.garden, scene.ink, scene.shows_walls)
      painting.paint_brushwork(pen, studio.garden)
      painted = scene
    }

    _ = await Window.next_frame()
  }
}
