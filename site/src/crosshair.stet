// A pointer for the keyboard, so that every tool can be used without a mouse.
import ./geometry { sheet_size }
import ./hand
import ./vector { Vector }

// No browser gives a real pointer this id.
const pointer_id = -2

const stride = 200.0
const strides_with_shift = 5

var place = Vector { x: 0.5, y: 0.5 } * F64(sheet_size)
live percent = @place * (100.0 / F64(sheet_size))

// It lies over the sheet, and only shows while it has the focus, which a click never gives it.
pub view Crosshair() {
  <div
    class="crosshair"
    tabindex="0"
    role="application"
    aria-label="Draw with the keyboard"
    aria-describedby="crosshair-keys"
    on.keydown={press(event)}
    on.focus={hand.move(pointer_id, @place)}
    on.blur={leave()}
  >
    <p id="crosshair-keys">
      "Arrows move, faster with Shift. "
      if hand.is_held_by(pointer_id) { "Space lets go." } else { "Space presses down." }
    </p>
    <span style.left="{@percent.x}%" style.top="{@percent.y}%"></span>
  </div>
}

fn press(event: KeyEvent) {
  if event.ctrl or event.alt or event.meta { return }
  strides = if event.shift { strides_with_shift } else { 1 }
  match event.key {
    "ArrowLeft" => walk(Vector { x: -stride }, strides)
    "ArrowRight" => walk(Vector { x: stride }, strides)
    "ArrowUp" => walk(Vector { y: -stride }, strides)
    "ArrowDown" => walk(Vector { y: stride }, strides)
    " " | "Enter" => if not event.repeat { press_or_let_go() }
    else => return
  }

  event.prevent_default()
}

fn walk(step: Vector, count: Int) {
  for _ in 0..count {
    @place = Vector.of((@place + step).nearest_point())
    hand.move(pointer_id, @place)
  }
}

fn press_or_let_go() {
  if hand.is_held_by(pointer_id) {
    hand.release(pointer_id, @place)
  } else {
    hand.press(pointer_id, @place)
  }
}

fn leave() {
  hand.lose(pointer_id)
  hand.leave()
}
