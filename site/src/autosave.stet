// Decides when the sheet is put on the shelf, and takes up what other tabs put there.
import ./hand
import ./keepsake { Keepsake }
import ./look { Look }
import ./settings
import ./shelf
import ./studio

var saved: (Int, Look) = (0, settings.look)
var has_saved = false

// Saving a full sheet takes several frames, so it waits for a moment when nothing's moving.
task save_when_still {
  restart on studio.revision, settings.look

  await sleep(1s)
  save()
}

// Growth can go on for minutes, and a tab that crashes gives no warning.
task save_while_growing {
  run while studio.is_growing

  loop {
    await sleep(10s)
    save()
  }
}

task save_on_leaving {
  loop {
    await Window.wait_for(["pagehide", "visibilitychange"])
    save()
  }
}

// A tab that fell behind would save its old sheet over newer work.
task follow_other_tabs {
  run while shelf.saves_by_other_tabs > 0
  restart on shelf.saves_by_other_tabs

  kept = shelf.last_kept else return
  if not studio.follow(kept) { return }
  hand.cancel()
  @saved = (studio.revision, settings.look)
}

fn save() {
  shown = (studio.revision, settings.look)
  is_only_watched = not studio.is_users_own and not @has_saved and settings.look == @saved.1
  if is_only_watched or @saved == shown { return }
  if shelf.keep(Keepsake(studio.artwork, settings.look)) { (@saved, @has_saved) = (shown, true) }
}
