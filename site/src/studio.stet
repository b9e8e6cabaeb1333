// The sheet that's being worked on, and every change that can be made to it.
import ./artwork { Artwork }
import ./forces { Reach }
import ./garden { Brush, Garden, Sweep }
import ./history { History, Snapshot, Step }
import ./look { Look }
import ./opening { Opened }
import ./outline { Outline }
import ./settings
import ./shelf
import ./starters { Starter }

// The page opens with this much growth already done, so that there's something to see.
const opening_steps = 1000

var restored = shelf.last_kept?.artwork(new_seed())

pub var artwork = @restored else opening_sheet()

pub var is_paused =
  @restored is not none or Window.matches_media("(prefers-reduced-motion: reduce)")

pub var history = History()

// These counts tell the canvas what to paint again, which is far quicker than comparing sheets.
// `revision` goes up at any change, and `sheets_shown` when the earlier layers no longer apply.
pub var revision = 0
pub var layers_kept = 0
pub var sheets_shown = 0

// The opening isn't worth keeping until someone has done something to it.
pub live is_users_own = @restored is not none or @history.can_undo() or @history.can_redo()

pub live is_blank = @artwork.garden.drawing.lines.is_empty()
pub live line_count = @artwork.garden.drawing.lines.count(line => line.role == :living)
pub live can_grow = @line_count > 0 and not @artwork.garden.is_full()
pub live is_growing = @can_grow and not @is_paused

pub fn new_seed() -> Int { Random.below(1_000_000) }

fn opening_sheet() -> Artwork {
  var first = Artwork { garden: Starter.stroke.garden(new_seed()) }
  for _ in 0..opening_steps { _ = first.step() }
  first
}

pub fn step() {
  if @artwork.step() { @layers_kept += 1 }
  @revision += 1
}

// Growing is a step that can be undone, which winds the lines back to how they were.
pub fn toggle_growth() {
  if not @can_grow { return }
  if @is_paused { begin(:by_hand) }
  @is_paused = not @is_paused
}

// Returns false if the outline would touch itself or a line that's there.
pub fn plant(outline: Outline) -> Bool {
  before = @artwork
  if not @artwork.garden.plant(outline) { return false }
  @history.add_by_hand(before, settings.look)
  @revision += 1
  true
}

// Returns false if it changed nothing. A whole drag is one step for Undo, so only its first change
// should say `is_new_step`.
pub fn brush(kind: Brush, sweep: Sweep, is_new_step: Bool) -> Bool {
  before = @artwork
  if not @artwork.garden.brush(kind, sweep) { return false }
  if is_new_step { @history.add_by_hand(before, settings.look) }
  @revision += 1
  true
}

pub fn erase(line: Size) {
  begin(:by_hand)
  @artwork.erase(line)
  @revision += 1
  @sheets_shown += 1
}

pub fn set_reach(reach: Reach) {
  begin(:fold_width(Clock.monotonic()))
  @artwork.garden.set_reach(reach)
  @revision += 1
}

// Each way of asking for another sheet in place of this one.
pub type Swap = blank | starter(Starter) | file(Opened) | other_tab(Artwork, Look) | undo | redo

// The page asks by way of `hand.swap_sheet`.
pub fn swap_sheet(take wanted: Swap) {
  match take wanted {
    :blank => clear()
    :starter(starter) => start_from(starter)
    :file(:sheet(sheet, look)) => replace_sheet(:sheet_file, sheet, look)
    :file(:shapes(sheet, _)) => replace_sheet(:by_hand, sheet, settings.look)
    :other_tab(sheet, look) => replace_sheet(:other_tab, sheet, look)
    :undo => show(@history.undo(showing()) else return)
    :redo => show(@history.redo(showing()) else return)
  }
}

// A blank sheet is paused, so that there's time to draw on it.
fn clear() {
  @is_paused = true
  if @is_blank { return }
  blank = Artwork { garden: Garden(new_seed(), @artwork.garden.reach) }
  replace_sheet(:blank_sheet(settings.look), blank, settings.look)
}

fn start_from(starter: Starter) {
  look = Look { ..settings.look, ink: starter.ink, stacking: starter.stacking }
  replace_sheet(:starter, Artwork { garden: starter.garden(new_seed()) }, look)
  @is_paused = false
}

fn replace_sheet(step: Step, take sheet: Artwork, look: Look) {
  begin(step)
  show(Snapshot { artwork: sheet, look })
}

fn show(take snapshot: Snapshot) {
  settings.set_look(snapshot.look)
  @artwork = take snapshot.artwork
  @is_paused = true
  @revision += 1
  @sheets_shown += 1
}

fn showing() -> Snapshot { Snapshot { artwork: @artwork, look: settings.look } }

fn begin(step: Step) { @history.begin(step, @artwork, settings.look) }
