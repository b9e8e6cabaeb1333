// Takes steps of growth as time passes.
import ./hand
import ./settings
import ./studio

const usual_steps_a_second = 150.0

// A hidden tab gets no frames, and shouldn't make up for them when it comes back.
const longest_frame_ms = 100.0

// On a slow device, growth slows down so that the brushes stay quick.
const time_for_steps = 10ms

task grow {
  // Growth waits for a shape that's being drawn, so as not to take its place first.
  run while studio.is_growing and not hand.is_drawing

  var last_frame = await Window.next_frame()
  var steps_due = 0.0
  loop {
    now = await Window.next_frame()
    steps_a_second = usual_steps_a_second * F64(settings.speed) / 100.0
    steps_due += min(now - last_frame, longest_frame_ms) / 1000.0 * steps_a_second
    last_frame = now
    take_steps(steps_due.floor().to_int_clamped())
    steps_due -= steps_due.floor()
  }
}

fn take_steps(count: Int) {
  started = Clock.monotonic()
  for _ in 0..count {
    studio.step()
    if not studio.is_growing or Clock.monotonic() - started > time_for_steps { return }
  }
}
