// The sheet that's being worked on, and its growth over time.
import ./garden { Garden }
import ./starters { Starter }

const steps_a_second = 120.0

// A hidden tab gets no frames, and shouldn't make up for them when it comes back.
const longest_frame_ms = 100.0

// On a slow device, growth slows down so that the brushes stay quick.
const time_for_steps = 10ms

pub var garden = Starter.stroke.garden(Random.below(1_000_000))
pub var is_paused = false

// Goes up whenever the sheet changes, so that the canvas knows to paint it again.
pub var revision = 0

pub live line_count = @garden.drawing.lines.count(line => line.role == :living)
pub live is_growing = not @is_paused and @line_count > 0 and not @garden.is_full()

task grow {
  run while @is_growing

  var last_frame = await Window.next_frame()
  var steps_due = 0.0
  loop {
    now = await Window.next_frame()
    steps_due += min(now - last_frame, longest_frame_ms) / 1000.0 * steps_a_second
    last_frame = now
    take_steps(steps_due.floor().to_int_clamped())
    steps_due -= steps_due.floor()
  }
}

fn take_steps(count: Int) {
  started = Clock.monotonic()
  for _ in 0..count {
    @garden.step()
    @revision += 1
    if @garden.is_full() or Clock.monotonic() - started > time_for_steps { return }
  }
}

pub fn toggle_growth() { @is_paused = not @is_paused }
