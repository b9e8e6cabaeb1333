// Decides when the sheet is put on the shelf.
import ./keepsake { Keepsake }
import ./look { Look }
import ./settings
import ./shelf
import ./studio

var saved: (Int, Look) = (0, settings.look)

// Saving a full sheet takes several frames, so it waits for a moment when nothing's moving.
task save_when_still {
  restart on studio.revision, settings.look

  await sleep(1s)
  save()
}

task save_on_leaving {
  loop {
    await Window.wait_for(["pagehide", "visibilitychange"])
    save()
  }
}

fn save() {
  if not studio.is_users_own or @saved == (studio.revision, settings.look) { return }
  @saved = (studio.revision, settings.look)
  shelf.keep(Keepsake(studio.artwork, settings.look))
}
