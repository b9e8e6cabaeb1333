// The chosen tool, and what the pointer is doing with it.
import widgets/toasts
import ./eraser
import ./garden { Sweep }
import ./geometry { units_per_mm }
import ./gesture { Gesture }
import ./studio { Swap }
import ./tools { Tool }
import ./vector { Vector }

// How wide a brush is, in millimeters.
pub type BrushWidth = Int where 4 <= it <= 60

pub var brush_width: BrushWidth = 20
pub live brush_radius = F64(@brush_width * units_per_mm) / 2.0

pub var tool: Tool = if studio.is_blank {
  :box
} else if studio.line_count == 0 {
  :line
} else {
  :feed
}

// Where the pointer is, if it's over the sheet.
pub var hover: Vector? = none

var gesture: Gesture? = none

// The pointer that the gesture follows. Any other finger is ignored until it's over.
var pointer = 0

// Whether this gesture's brush has changed anything yet.
var has_brushed = false

pub live is_drawing = @gesture is some(gesture) and gesture.tool.draws()
pub live draft = @gesture?.outline()

// A line keeps moving under a brush that's held still.
task keep_brushing {
  run while @gesture is not none and studio.is_growing

  loop {
    await sleep(100ms)
    if @gesture is some(gesture) { brush_from(gesture.tip) }
  }
}

pub fn choose(chosen: Tool) { @tool = chosen }

pub fn set_brush_width(width: BrushWidth) { @brush_width = width }

pub fn is_held_by(id: Int) -> Bool { @gesture is not none and id == @pointer }

pub fn press(id: Int, place: Vector) {
  if @gesture is not none and id != @pointer { return }
  (@pointer, @has_brushed) = (id, false)
  @gesture = Gesture(@tool, place)
  move(id, place)
}

pub fn move(id: Int, place: Vector) {
  if @gesture is not none and id != @pointer { return }
  @hover = place
  from = @gesture?.tip else return
  if edit @gesture is some(gesture) { gesture.go_to(place) }
  brush_from(from)
}

pub fn release(id: Int, place: Vector) {
  if id != @pointer { return }
  move(id, place)
  finished = @gesture.take() else return
  if finished.tool == :erase { erase_at(place) }
  if finished.tool.draws() { plant(finished) }
}

pub fn leave() { @hover = none }

pub fn lose(id: Int) {
  if id == @pointer { cancel() }
}

pub fn cancel() { @gesture = none }

fn brush_from(from: Vector) {
  current = @gesture else return
  sweep = Sweep { from, to: current.tip, radius: @brush_radius }
  if studio.brush(current.tool.brush() else return, sweep, not @has_brushed) { @has_brushed = true }
}

fn erase_at(place: Vector) {
  line = eraser.line_near(studio.artwork.garden.drawing, place) else {
    toasts.show("There's nothing there to erase. Click on a line or a wall.")
    return
  }

  studio.erase(line)
}

fn plant(finished: Gesture) {
  outline = finished.outline() else {
    toasts.show("Drag out a larger parcel, so that a line has room in it.")
    return
  }

  if not studio.plant(outline) {
    toasts.show("Lines never cross or touch. Draw it in a clear space, or start a blank sheet.")
  } else if studio.artwork.garden.drawing.lines.size == 1 and outline.role == :wall {
    // What a first parcel needs next is a line.
    @tool = :line
  }
}

// A gesture belongs to the sheet that it began on, so asking for another sheet ends it.
pub fn swap_sheet(take wanted: Swap) {
  cancel()
  if wanted is :blank { @tool = :box }
  studio.swap_sheet(wanted)
}
