// Where the sheet waits between visits.
import storage
import ./keepsake { Keepsake }

live kept = storage.slot<Keepsake?>("sheet", none)

pub live last_kept = @kept.value

pub fn keep(take keepsake: Keepsake) { @kept.set(keepsake) }
