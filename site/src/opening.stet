// Tells what kind a file is, and makes a sheet of it.
import ./artwork { Artwork }
import ./effort { Effort }
import ./forces { Reach }
import ./importing
import ./keepsake { unpack_outline }
import ./look { Look }
import ./refusal { Refusal }
import ./report { Report }
import ./sheet_file
import ./svg_file

const most_bytes = 10 * 1024 * 1024

pub type Opened = sheet(Artwork, Look) | shapes(Artwork, Report)

// The refusal of an SVG that's sound, but has no outline that can go on the sheet.
pub data NothingTaken { report: Report }

// A sheet that was saved here always opens, so the limit doesn't apply to it.
pub fn check_size(start: [u8], size: Int) {
  if size > most_bytes and not sheet_file.is_as_saved(start, size) { fail Refusal.too_large }
}

// It goes by what's in the file, and not by its name. Only an SVG takes on `reach`.
pub fn open(file: [u8], seed: Int, reach: Reach) -> Opened {
  text = text_of(file)
  match text.trim_start().get(0) {
    none => fail Refusal.empty
    some('{') => open_sheet(text, seed)
    some('<') => open_svg(text, seed, reach)
    else => fail Refusal.unknown_kind
  }
}

// A file is in UTF-8, unless it starts with the mark of UTF-16.
fn text_of(file: [u8]) -> Text {
  match file {
    [0xff, 0xfe, ..] =>
      Text.from_utf16(List.filled_by(file.size / 2 - 1, i => file.le16(2 * i + 2) else 0))
    [0xfe, 0xff, ..] =>
      Text.from_utf16(List.filled_by(file.size / 2 - 1, i => file.be16(2 * i + 2) else 0))
    else => (file.strip_prefix([0xef, 0xbb, 0xbf]) else file).utf8_lossy()
  }
}

fn open_sheet(text: Str, seed: Int) -> Opened {
  kept = sheet_file.read(text)
  if not sheet_file.is_as_saved(text.bytes, text.size) {
    var effort = Effort()
    for strand in kept.strands { effort.spend_on(unpack_outline(strand.outline).points) }
  }

  :sheet(kept.artwork(seed) else fail Refusal.tangled_sheet, kept.look)
}

fn open_svg(text: Str, seed: Int, reach: Reach) -> Opened {
  (garden, report) = importing.garden_of(svg_file.read(text), seed, reach)
  if report.taken == 0 { fail NothingTaken { report } }
  :shapes(Artwork { garden }, report)
}
