// The sheet that's being worked on, and every change that can be made to it.
import extra/undo
import ./artwork { Artwork }
import ./forces { Reach }
import ./garden { Brush, Garden, Sweep }
import ./keepsake { Keepsake }
import ./look { Look }
import ./outline { Outline }
import ./settings
import ./shelf
import ./starters { Starter }

// The page opens with this much growth already done, so that there's something to see.
const opening_steps = 1000

// Changes of the fold width that follow one another this closely are one step for Undo.
const longest_slider_rest = 1s

var restored = shelf.last_kept?.artwork(new_seed())

pub var artwork = @restored else opening()

pub var is_paused =
  @restored is not none or Window.matches_media("(prefers-reduced-motion: reduce)")

// What a step was. That decides how much of the look it replaced, which Undo then puts back.
pub type Cause = by_hand | starter | other_tab | sheet_file

// A sheet, how it looked when it was last on the screen, and the step that led to it.
pub data Version { artwork: Artwork, look: Look, cause: Cause }

pub var history = undo.History<Version>.new(max_steps: 30)

var cause = Cause.by_hand

// What the history's latest step is, if more of the same can join it.
type Run = sliding(last_at: MonotonicTime) | following | cleared(Look)

var open_run: Run? = none

// These counts tell the canvas what to paint again, which is far quicker than comparing sheets.
// `revision` goes up at any change, and `sheets_shown` when the earlier layers no longer apply.
pub var revision = 0
pub var layers_kept = 0
pub var sheets_shown = 0

// The opening isn't worth keeping until someone has done something to it.
pub live is_users_own = @restored is not none or @history.can_undo() or @history.can_redo()

pub live is_blank = @artwork.garden.drawing.lines.is_empty()
pub live line_count = @artwork.garden.drawing.lines.count(line => line.role == :living)
pub live can_grow = @line_count > 0 and not @artwork.garden.is_full()
pub live is_growing = @can_grow and not @is_paused

pub fn new_seed() -> Int { Random.below(1_000_000) }

fn opening() -> Artwork {
  var first = Artwork { garden: Starter.stroke.garden(new_seed()) }
  for _ in 0..opening_steps { _ = first.step() }
  first
}

pub fn step() {
  if @artwork.step() { @layers_kept += 1 }
  @revision += 1
}

// Growing is a step that can be undone, which winds the lines back to how they were.
pub fn toggle_growth() {
  if not @can_grow { return }
  if @is_paused { record(@artwork) }
  @is_paused = not @is_paused
}

// Returns false if the outline would touch itself or a line that's there.
pub fn plant(outline: Outline) -> Bool {
  before = @artwork
  if not @artwork.garden.plant(outline) { return false }
  record(before)
  @revision += 1
  true
}

// Returns false if it changed nothing. A whole drag is one step for Undo, so only its first change
// should say `is_new_step`.
pub fn brush(kind: Brush, sweep: Sweep, is_new_step: Bool) -> Bool {
  before = @artwork
  if not @artwork.garden.brush(kind, sweep) { return false }
  if is_new_step { record(before) }
  @revision += 1
  true
}

pub fn erase(line: Size) {
  record(@artwork)
  @artwork.erase(line)
  show_sheet(@is_paused)
}

pub fn set_reach(reach: Reach) {
  now = Clock.monotonic()
  is_sliding = @open_run is some(:sliding(last_at)) and now - last_at <= longest_slider_rest
  if not is_sliding { record(@artwork) }
  @open_run = :sliding(now)
  @artwork.garden.set_reach(reach)
  @revision += 1
}

// Straight after Blank sheet, a starter joins that step, so one Undo leads back to the drawing.
// If the look has been changed in between, there are two to go back to, and so two steps.
pub fn start_from(starter: Starter) {
  if @open_run == some(:cleared(settings.look)) {
    @cause = :starter
  } else {
    record(@artwork, :starter)
  }

  @artwork = Artwork { garden: starter.garden(new_seed()) }
  settings.set_ink(starter.ink)
  settings.set_stacking(starter.stacking)
  show_sheet(false)
}

// A blank sheet is paused, so that there's time to draw on it.
pub fn clear() {
  @is_paused = true
  if @is_blank { return }
  record(@artwork)
  @artwork = Artwork { garden: Garden(new_seed(), @artwork.garden.reach) }
  show_sheet(true)
  @open_run = :cleared(settings.look)
}

// Shows a sheet that another tab has kept, or returns false if it can't be opened. However many
// come in a row, one Undo leads back to this tab's own.
pub fn follow(kept: Keepsake) -> Bool {
  theirs = kept.artwork(new_seed()) else return false
  if @open_run is not some(:following) { record(@artwork, :other_tab) }
  @artwork = theirs
  settings.set_look(kept.look)
  show_sheet(true)
  @open_run = :following
  true
}

// Shows what was in a file. A sheet file has a look of its own, and an SVG has none.
pub fn open(take sheet: Artwork, look: Look?) {
  record(@artwork, if look is none { :by_hand } else { :sheet_file })
  @artwork = sheet
  if look is some(saved) { settings.set_look(saved) }
  show_sheet(true)
}

pub fn step_back() {
  var version = version_of(@artwork)
  if @history.undo(edit version) { go_to(version, across: @cause) }
}

pub fn step_forward() {
  var version = version_of(@artwork)
  if @history.redo(edit version) { go_to(version, across: version.cause) }
}

fn go_to(version: Version, across: Cause) {
  match across {
    :by_hand => {}
    :starter => settings.set_look(Look { ..version.look, shows_walls: settings.look.shows_walls })
    :other_tab | :sheet_file => settings.set_look(version.look)
  }

  (@artwork, @cause) = (version.artwork, version.cause)
  show_sheet(true)
}

fn version_of(take sheet: Artwork) -> Version {
  Version { artwork: sheet, look: settings.look, cause: @cause }
}

fn record(take before: Artwork, step: Cause = :by_hand) {
  @history.record(version_of(before))
  @cause = step
  @open_run = none
}

fn show_sheet(is_paused: Bool) {
  @open_run = none
  @is_paused = is_paused
  @revision += 1
  @sheets_shown += 1
}
