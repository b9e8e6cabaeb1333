// Undo's steps: which changes are one step together, and how much of the look each brings back.
import extra/undo
import ./artwork { Artwork }
import ./look { Look }

const most_steps = 30

// Changes of the fold width that follow one another this closely are one step.
const longest_slider_rest = 1s

// A sheet, and how it looked when it was last on the screen.
pub data Snapshot { artwork: Artwork, look: Look }

// An SVG has no look of its own, so opening one counts as `by_hand`, as drawing and growing do.
pub type Step =
  | by_hand
  | fold_width(at: MonotonicTime)
  | blank_sheet(Look)
  | starter
  | sheet_file
  | other_tab

// Whether a step is part of the one before it. `look` is what's showing between the two.
fn Step.joins(self, earlier: Step, look: Look) -> Bool {
  match (earlier, self) {
    (:fold_width(before), :fold_width(now)) => now - before <= longest_slider_rest

    // If the look has been changed since Blank sheet, there are two to go back to.
    (:blank_sheet(first_look), :starter) => look == first_look

    // However many sheets come in a row, one Undo leads back to this tab's own.
    (:other_tab, :other_tab) => true
    else => false
  }
}

// The look once a step has been undone or redone. Only what the step replaced comes back.
fn Step.look_across(self, showing: Look, kept: Look) -> Look {
  match self {
    :by_hand | :fold_width(_) | :blank_sheet(_) => showing
    :starter => Look { ..kept, shows_walls: showing.shows_walls }
    :sheet_file | :other_tab => kept
  }
}

// A snapshot, and the step that led to it.
data Version { snapshot: Snapshot, step: Step }

// `latest` is the step that led to what's showing. After Undo or Redo, no other can join it.
pub type History { versions: undo.History<Version>, latest: Step, can_join: Bool }

pub fn History.new() -> History {
  History {
    versions: undo.History<Version>.new(max_steps: most_steps),
    latest: :by_hand,
    can_join: false,
  }
}

pub fn History.can_undo(self) -> Bool { @versions.can_undo() }
pub fn History.can_redo(self) -> Bool { @versions.can_redo() }

// Call it just before a step is taken. The sheet is only copied if the step is a new one.
pub fn History.begin(edit self, step: Step, artwork: Artwork, look: Look) {
  if @can_join and step.joins(@latest, look) {
    @latest = step
  } else {
    @add(step, Snapshot { artwork, look })
  }
}

// For a change that had to be tried first, since one that changes nothing is no step.
pub fn History.add_by_hand(edit self, take before: Artwork, look: Look) {
  @add(:by_hand, Snapshot { artwork: before, look })
}

fn History.add(edit self, step: Step, take before: Snapshot) {
  @versions.record(Version { snapshot: before, step: @latest })
  (@latest, @can_join) = (step, true)
}

// These two return what to show in place of `showing`, or none if there's no step to take.
pub fn History.undo(edit self, take showing: Snapshot) -> Snapshot? {
  (look, undone) = (showing.look, @latest)
  var version = Version { snapshot: showing, step: @latest }
  if not @versions.undo(edit version) { return none }
  @arrive_at(version, undone, look)
}

pub fn History.redo(edit self, take showing: Snapshot) -> Snapshot? {
  look = showing.look
  var version = Version { snapshot: showing, step: @latest }
  if not @versions.redo(edit version) { return none }
  redone = version.step
  @arrive_at(version, redone, look)
}

fn History.arrive_at(edit self, take version: Version, across: Step, showing: Look) -> Snapshot {
  Version { snapshot, step } = take version
  (@latest, @can_join) = (step, false)
  look = across.look_across(showing, snapshot.look)
  Snapshot { artwork: take snapshot.artwork, look }
}
