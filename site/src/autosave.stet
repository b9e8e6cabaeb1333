// Decides when the sheet is put on the shelf, and takes up what other tabs put there.
import ./hand
import ./keepsake { Keepsake }
import ./look { Look }
import ./settings
import ./shelf
import ./studio

// What this tab last put on the shelf or took from it, or else the look that it began with.
type LastSave = not_yet(first_look: Look) | at(revision: Int, look: Look)

var last_save = LastSave.not_yet(settings.look)

// Someone who has only watched the opening has nothing to keep, unless they've changed its look.
live has_news = match @last_save {
  :not_yet(first_look) =>
    settings.look != first_look or (studio.is_users_own and studio.revision > 0)
  :at(revision, look) => studio.revision != revision or settings.look != look
}

// Saving a full sheet takes several frames, so it waits for a moment when nothing's moving.
task save_when_still {
  restart on studio.revision, settings.look

  await sleep(1s)
  save()
}

// Growth can go on for minutes, and a tab that crashes gives no warning.
task save_while_growing {
  run while studio.is_growing

  loop {
    await sleep(10s)
    save()
  }
}

task save_on_leaving {
  loop {
    await Window.wait_for(["pagehide", "visibilitychange"])
    save()
  }
}

// A tab that fell behind would save its old sheet over newer work.
task follow_other_tabs {
  run while shelf.saves_by_other_tabs > 0
  restart on shelf.saves_by_other_tabs

  kept = shelf.last_kept else return
  theirs = kept.artwork(studio.new_seed()) else return
  hand.swap_sheet(:other_tab(theirs, kept.look))
  mark_as_saved()
}

fn save() {
  if @has_news and shelf.keep(Keepsake(studio.artwork, settings.look)) { mark_as_saved() }
}

fn mark_as_saved() { @last_save = :at(studio.revision, settings.look) }
