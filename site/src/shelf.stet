// Where the sheet waits between visits.
import storage
import ./keepsake { Keepsake }

pub var saves_by_other_tabs = 0

live kept = storage.slot<Keepsake?>("sheet", none, on.outside_change: @saves_by_other_tabs += 1)

pub live last_kept = @kept.value

// Returns false if the browser refused it.
pub fn keep(take keepsake: Keepsake) -> Bool {
  @kept.set(keepsake)
  not @kept.has_failed
}
