// The sheet that's being worked on, and every change that can be made to it.
import extra/undo
import ./forces { Reach }
import ./garden { Brush, Garden, Sweep }
import ./outline { Outline }
import ./starters { Starter }

pub var garden = Starter.stroke.garden(new_seed())
pub var is_paused = false
pub var history = undo.History<Garden>.new(max_steps: 30)

// Goes up whenever the sheet changes, so that the canvas knows to paint it again.
pub var revision = 0

pub live line_count = @garden.drawing.lines.count(line => line.role == :living)
pub live can_grow = @line_count > 0 and not @garden.is_full()
pub live is_growing = @can_grow and not @is_paused

fn new_seed() -> Int { Random.below(1_000_000) }

pub fn step() {
  @garden.step()
  @revision += 1
}

// Growing is a step that can be undone, which winds the lines back to how they were.
pub fn toggle_growth() {
  if not @can_grow { return }
  if @is_paused { @history.record(@garden) }
  @is_paused = not @is_paused
}

// Returns false if the outline would touch itself or a line that's there.
pub fn plant(outline: Outline) -> Bool {
  before = @garden
  if not @garden.plant(outline) { return false }
  @history.record(before)
  @revision += 1
  true
}

// Returns false if it changed nothing. A whole drag is one step for Undo, so only its first change
// should say `is_new_step`.
pub fn brush(kind: Brush, sweep: Sweep, is_new_step: Bool) -> Bool {
  before = @garden
  if not @garden.brush(kind, sweep) { return false }
  if is_new_step { @history.record(before) }
  @revision += 1
  true
}

pub fn erase(line: Size) {
  @history.record(@garden)
  @garden.erase(line)
  @revision += 1
}

pub fn set_reach(reach: Reach) {
  @garden.set_reach(reach)
  @revision += 1
}

pub fn start_from(starter: Starter) {
  if not @garden.drawing.lines.is_empty() { @history.record(@garden) }
  @garden = starter.garden(new_seed())
  @is_paused = false
  @revision += 1
}

pub fn clear() {
  if not @garden.drawing.lines.is_empty() { @history.record(@garden) }
  @garden = Garden(new_seed(), @garden.reach)
  show_paused()
}

pub fn step_back() {
  if @history.undo(edit @garden) { show_paused() }
}

pub fn step_forward() {
  if @history.redo(edit @garden) { show_paused() }
}

fn show_paused() {
  @is_paused = true
  @revision += 1
}
