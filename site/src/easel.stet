// The sheet as it's shown on the page.
import browser
import ./canvas { keep_painted }
import ./crosshair { Crosshair }
import ./geometry { sheet_size }
import ./hand
import ./inks { color }
import ./outline { Outline }
import ./settings
import ./studio
import ./vector { Vector }

// What follows the pointer is a light stroke in a dark rim, so one of the two shows on any ground.
const rim_color: Literal = "#000000"
const core_color: Literal = "#ffffff"
const refused_color: Literal = "#ff8a80"

pub view Easel() {
  <div
    id="sheet"
    on.pointerdown={if event.button == 0 { hand.press(event.id, place_of(event)) }}
    on.pointermove={hand.move(event.id, place_of(event))}
    on.pointerup={hand.release(event.id, place_of(event))}
    on.pointercancel={hand.lose(event.id)}
    on.pointerleave={hand.leave()}
  >
    <canvas role="img" aria-label="The sheet" on.mount={await keep_painted(element)}></canvas>
    <svg viewBox="0 0 {sheet_size} {sheet_size}" aria-hidden="true">
      if studio.is_blank and hand.tool.draws() and not hand.is_drawing { <Invitation/> }
      if hand.draft is some(outline) { <Draft outline={outline}/> }
      if hand.tool.brush() is not none and hand.hover is some(place) {
        <BrushCircle place={place}/>
      }
    </svg>
    <Crosshair/>
  </div>
}

fn place_of(event: PointerEvent) -> Vector {
  Vector { x: event.x / event.width, y: event.y / event.height } * F64(sheet_size)
}

view Invitation() {
  <text class="invitation" x="50%" y="50%" fill="{color(settings.look.ink.wall)}">
    "Drag here to draw"
  </text>
}

// What would be planted if the pointer were let go now.
view Draft(outline: Outline) {
  is_refused = not studio.artwork.garden.drawing.has_place_for(outline)
  path = outline.path_data()

  <path class="rim" class.refused={is_refused} stroke={rim_color} d={path}/>
  <path
    class="draft"
    class.refused={is_refused}
    stroke={if is_refused { refused_color } else { core_color }}
    d={path}
  />
}

view BrushCircle(place: Vector) {
  <circle class="rim" cx={place.x} cy={place.y} r={hand.brush_radius} stroke={rim_color}/>
  <circle class="brush" cx={place.x} cy={place.y} r={hand.brush_radius} stroke={core_color}/>
}
