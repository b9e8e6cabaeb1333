// The chosen tool, and what the pointer is doing with it.
import widgets/toasts
import ./gesture { Gesture, Tool }
import ./studio
import ./vector { Vector }

pub var tool = Tool.line

var gesture: Gesture? = none

// The pointer that the gesture follows. Any other finger is ignored until it's over.
var pointer = 0

pub live is_drawing = @gesture is not none
pub live draft = @gesture?.outline()

pub fn choose(chosen: Tool) { @tool = chosen }

pub fn press(id: Int, place: Vector) {
  if @gesture is not none and id != @pointer { return }
  @pointer = id
  @gesture = Gesture(@tool, place)
}

pub fn move(id: Int, place: Vector) {
  if id != @pointer { return }
  if edit @gesture is some(gesture) { gesture.go_to(place) }
}

pub fn release(id: Int, place: Vector) {
  if id != @pointer { return }
  move(id, place)
  plant(@gesture.take() else return)
}

pub fn lose(id: Int) {
  if id == @pointer { cancel() }
}

pub fn cancel() { @gesture = none }

fn plant(finished: Gesture) {
  outline = finished.outline() else {
    toasts.show("Drag out a larger parcel, so that a line has room in it.")
    return
  }

  if not studio.plant(outline) {
    toasts.show("Lines never cross or touch. Draw it in a clear space, or start a blank sheet.")
  } else if studio.garden.drawing.lines.size == 1 and outline.role == :wall {
    // What a first parcel needs next is a line.
    @tool = :line
  }
}

// A gesture belongs to the sheet that it began on, so anything that swaps the sheet ends it.
pub fn start_blank() {
  cancel()
  studio.clear()
  @tool = :box
}

pub fn undo() {
  cancel()
  studio.step_back()
}

pub fn redo() {
  cancel()
  studio.step_forward()
}
