// Tells what kind a file is, and makes a sheet of it.
import ./artwork { Artwork }
import ./look { Look }
import ./refusal { Refusal }
import ./sheet_file

const most_bytes = 10 * 1024 * 1024

pub type Opened = sheet(Artwork, Look)

// A sheet that was saved here always opens, so the limit doesn't apply to it.
pub fn check_size(start: [u8], size: Int) {
  if size > most_bytes and not sheet_file.is_as_saved(start, size) { fail Refusal.too_large }
}

// It goes by what's in the file, and not by its name.
pub fn open(file: [u8], seed: Int) -> Opened {
  text = text_of(file)
  match text.trim_start().get(0) {
    none => fail Refusal.empty
    some('{') => open_sheet(text, seed)
    else => fail Refusal.unknown_kind
  }
}

fn text_of(file: [u8]) -> Text {
  (file.strip_prefix([0xef, 0xbb, 0xbf]) else file).utf8_lossy()
}

fn open_sheet(text: Str, seed: Int) -> Opened {
  kept = sheet_file.read(text)
  :sheet(kept.artwork(seed) else fail Refusal.tangled_sheet, kept.look)
}
