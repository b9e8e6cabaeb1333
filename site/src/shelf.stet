// Where the sheet waits between visits.
import storage
import ./keepsake { Keepsake }

live kept = storage.slot<Keepsake?>("sheet", none)

pub live last_kept = @kept.value

// Returns false if the browser refused it.
pub fn keep(take keepsake: Keepsake) -> Bool {
  @kept.set(keepsake)
  not @kept.has_failed
}
