// The sheet as it's shown on the page.
import browser
import ./geometry { sheet_size }
import ./hand
import ./inks { Ink, color }
import ./outline { Outline }
import ./painting
import ./studio
import ./vector { Vector }

pub view Easel() {
  <div
    id="sheet"
    on.pointerdown={if event.button == 0 { hand.press(event.id, place_of(event)) }}
    on.pointermove={hand.move(event.id, place_of(event))}
    on.pointerup={hand.release(event.id, place_of(event))}
    on.pointercancel={hand.lose(event.id)}
    on.pointerleave={hand.leave()}
  >
    <canvas role="img" aria-label="The sheet" on.mount={await keep_painted(element)}></canvas>
    <svg viewBox="0 0 {sheet_size} {sheet_size}" aria-hidden="true">
      if hand.draft is some(outline) { <Draft outline={outline}/> }
      if hand.tool.brush() is not none and hand.hover is some(place) {
        <circle
          class="brush"
          cx={place.x}
          cy={place.y}
          r={hand.brush_radius}
          stroke="{color(Ink.reef.young)}"
        />
      }
    </svg>
  </div>
}

fn place_of(event: PointerEvent) -> Vector {
  Vector { x: event.x / event.width, y: event.y / event.height } * F64(sheet_size)
}

// What would be planted if the pointer were let go now.
view Draft(outline: Outline) {
  corners = outline.points.map(point => "{point.x},{point.y}").join(" ")

  <path
    class="draft"
    class.refused={not studio.garden.drawing.has_place_for(outline)}
    stroke="{color(Ink.reef.young)}"
    d="M{corners}{if outline.is_closed { "Z" } else { "" }}"
  />
}

fn keep_painted(canvas: HTMLCanvasElement) {
  var painted = (-1, 0)
  loop {
    pixels = (F64(canvas.client_width) * window.device_pixel_ratio).round().to_int_clamped(1, 2400)
    if painted != (studio.revision, pixels) {
      painted = (studio.revision, pixels)
      pen = painting.fresh_pen(canvas, pixels)
      painting.paint_garden(pen, studio.garden, :reef)
      painting.paint_brushwork(pen, studio.garden)
    }

    _ = await Window.next_frame()
  }
}
