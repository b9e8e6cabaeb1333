// The file that Save sheet writes. It holds just what the browser keeps between visits.
import json { Json }
import ./artwork { most_layers }
import ./garden { food_steps }
import ./keepsake { Keepsake }
import ./refusal { Refusal }

const kind = "growing-line-sheet"

// No sheet gets near this age, and it leaves one that does ample room to go on growing.
const oldest_age = 1 << 49

// `size` is how many bytes `sheet` took when it was saved.
data SheetFile { kind: Text, size: Int, sheet: Keepsake }
SheetFile is Json { is_saved = true }

pub fn write(take sheet: Keepsake) -> Text {
  json.encode(SheetFile { kind, size: json.encode(sheet).size, sheet })
}

// Whether a file of `size` bytes is a sheet file that's as long as when it was saved. That takes
// only its first hundred bytes.
pub fn is_as_saved(start: [u8], size: Int) -> Bool {
  (header, _) = start.cut_bytes(`"sheet":`)
  around = header.size + `"sheet":}`.size
  header == "\{\"kind\":\"{kind}\",\"size\":{size - around},".bytes
}

pub fn read(text: Str) -> Keepsake {
  if not text.contains("\"{kind}\"") { fail Refusal.unknown_kind }
  file = json.try_decode<SheetFile>(text) else fail Refusal.damaged_sheet
  if not could_have_grown(file.sheet) { fail Refusal.damaged_sheet }
  file.sheet
}

// Food that never ran out would break a rule of growth, and countless layers would hang the page.
fn could_have_grown(sheet: Keepsake) -> Bool {
  sheet.age <= oldest_age
    and sheet.layers.size <= most_layers
    and sheet.strands.all(strand => strand.fed_until.all(age => age <= sheet.age + food_steps))
}

// A saved file that opens gives back just the sheet that was saved, with its look and its layers.
pub proof fn reads_back(sheet: Keepsake) {
  claim if read(write(sheet)) returns back { back == sheet }
}
