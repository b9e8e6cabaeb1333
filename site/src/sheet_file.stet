// The file that Save sheet writes. It holds just what the browser keeps between visits.
import json { Json }
import ./artwork { most_layers }
import ./forces { widest_reach }
import ./garden { food_steps }
import ./keepsake { Keepsake }
import ./look { Look }
import ./refusal { Refusal }

const kind = "growing-line-sheet"

// No sheet gets near this age, and one that did could still go on growing for as long again.
const oldest_age = 1 << 49

// `size` is how many bytes `sheet` took when it was saved.
data SheetFile { kind: Text, size: Int, sheet: Keepsake }
SheetFile is Json { is_saved = true }

pub fn write(take sheet: Keepsake) -> Text {
  json.encode(SheetFile { kind, size: json.encode(sheet).size, sheet })
}

// A file's header is all that comes before this key. Only a closing brace comes after the sheet.
const sheet_key = `"sheet":`

// The header and that key fit in this many bytes, whatever size the header gives.
pub const start_size = 100

// Whether a file of `size` bytes is a sheet file that's as long as when it was saved. `start` need
// only be its first `start_size` bytes, so that a huge file can be refused without being read.
pub fn is_as_saved(start: [u8], size: Int) -> Bool {
  (header, _) = start.cut_bytes(sheet_key)
  header == header_for(size - header.size - sheet_key.size - "}".size).bytes
}

// The header that `write` gives any sheet of `size` bytes.
fn header_for(size: Int) -> Text {
  any_sheet = Keepsake { look: Look {}, reach: widest_reach, age: 0, strands: [], layers: [] }
  json.encode(SheetFile { kind, size, sheet: any_sheet }).cut_text(sheet_key).0
}

expect header_for(Int.max_value()).size + sheet_key.size <= start_size

pub fn read(text: Str) -> Keepsake {
  if not text.contains("\"{kind}\"") { fail Refusal.unknown_kind }
  file = json.try_decode<SheetFile>(text) else fail Refusal.damaged_sheet
  if not could_have_grown(file.sheet) { fail Refusal.damaged_sheet }
  file.sheet
}

// Food that never ran out would break a rule of growth, and countless layers would hang the page.
fn could_have_grown(sheet: Keepsake) -> Bool {
  sheet.age <= oldest_age
    and sheet.layers.size <= most_layers
    and sheet.strands.all(strand => strand.fed_until.all(age => age <= sheet.age + food_steps))
}

// A saved file that opens gives back just the sheet that was saved, with its look and its layers.
pub proof fn reads_back(sheet: Keepsake) {
  claim if read(write(sheet)) returns back { back == sheet }
}
