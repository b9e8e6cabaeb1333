import ./artwork { Layer }
import ./garden { Garden }
import ./garden_steps { dab }
import ./geometry { Point }
import ./keepsake { Keepsake }
import ./outline { Outline }
import ./starters { Starter }
import ./svg_samples { full_page }
import ./vector { Vector }

fn reopened(file: [u8]) -> Keepsake {
  check_size(file[..min(file.size, sheet_file.start_size)], file.size)
  :sheet(sheet, look) = open(file, 1, 300) else panic("it's a sheet file")
  Keepsake(sheet, look)
}

test "a sheet opens exactly as it was saved, at any stage of growth" {
  set_time_limit(120s)
  var sheet = Artwork { garden: each(Starter.tiles, Starter.lettuce).garden(3) }
  look = Look { ink: :ember, stacking: :off, shows_walls: false }
  for stage in 0..5 {
    place = Vector { x: 4000.0 + 3000.0 * F64(stage), y: 16000.0 }
    _ = sheet.garden.brush(if stage % 2 == 0 { :feed } else { :fix }, dab(place, 1500.0))
    kept = Keepsake(sheet, look)
    expect reopened(sheet_file.write(kept).bytes) == kept
    for _ in 0..300 { _ = sheet.step() }
  }
}

fn heart() -> Keepsake {
  Keepsake(Artwork { garden: Starter.heart.garden(1) }, Look {})
}

test "a file of 10 MB opens, and one that's a byte longer doesn't" {
  file = sheet_file.write(heart())
  expect reopened(file.pad_end(10 * 1024 * 1024).bytes) == heart()
  expect reopened(file.pad_end(10 * 1024 * 1024 + 1).bytes) fails Refusal.too_large
}

test "a sheet that was saved here opens even if it's over 10 MB" {
  set_time_limit(120s)
  garden = Starter.heart.garden(1)
  layer = Frozen.of(Layer { outlines: List.filled(40, garden.drawing.outlines()[0]) })
  kept = Keepsake(Artwork { garden, layers: List.filled(48, layer) }, Look {})
  file = sheet_file.write(kept)
  expect file.size > most_bytes and reopened(file.bytes) == kept
}

// An earlier version of the page saved this.
const old_file: [u8] = embed "samples/stuck-sheet.json"

expect sheet_file.is_as_saved(old_file[..sheet_file.start_size], old_file.size)

test "a sheet opens with folds that are narrower than the slider's" {
  kept = Keepsake { ..heart(), reach: 300 }
  expect reopened(sheet_file.write(kept).bytes) == kept
}

test "a sheet that could never have been saved is damaged" {
  var kept = heart()
  match each(0..3) {
    0 => kept.strands[1].fed_until[0] = 601
    1 => kept.layers = List.filled(49, [kept.strands[1].outline])
    else => kept.age = 1 << 50
  }

  expect open(sheet_file.write(kept).bytes, 1, 640) fails Refusal.damaged_sheet
}

expect open(`{"name": "some other JSON"}`.bytes, 1, 640) fails Refusal.unknown_kind
expect open([0xef, 0xbb, 0xbf, '\n'], 1, 640) fails Refusal.empty

test "an SVG can be in UTF-16, either way round" {
  is_big_endian = each(true, false)
  var file = List<u8>()
  for unit in [u16(0xfeff)] + `<svg><circle id="é" r="5"/></svg>`.to_utf16() {
    if is_big_endian { file.put_be16(unit) } else { file.put_le16(unit) }
  }

  expect open(file, 1, 640) is :shapes(_, report) and report.taken == 1
}

fn taken_from(contents: Str) -> Int {
  :shapes(_, report) = open(full_page(contents).bytes, 1, 640) else panic("it's an SVG")
  report.taken
}

test "20 m of fine hatching opens, and so does one shape that's drawn over and over" {
  set_time_limit(120s)
  hatching = List.filled_by(1000, i => "<path d='M9 {9.0 + F64(i) * 0.02}h20'/>")
  expect taken_from(hatching.join("")) == 1000
  expect taken_from(`<circle cx="9" cy="9" r="1"/>`.repeat(3000)) == 1
}

test "an SVG that would take minutes is refused" {
  set_time_limit(120s)
  teeth = "0.02 0.08 0.02 -0.08 ".repeat(500)
  combs = List.filled_by(190, i => "<path d='M9 {9.0 + F64(i) * 0.18}l{teeth}v-0.08H9z'/>")
  expect taken_from(combs.join("")) fails Refusal.too_intricate
}

test "so is such a sheet file, unless it's as it was saved" {
  set_time_limit(120s)
  var garden = Garden(1, 640)
  for row in 0..125 {
    expect garden.plant(Outline.stroke(List.filled_by(125, i => Point { x: 2 * i, y: 2 * row })))
  }

  kept = Keepsake(Artwork { garden }, Look {})
  file = sheet_file.write(kept)
  expect reopened(file.bytes) == kept
  expect reopened("{file} ".bytes) fails Refusal.too_intricate
}

const every_feature =
  `<svg width="50mm" height="50mm" viewBox="0 0 50 50"><style>.a{opacity:1}</style>`
    + `<g transform="rotate(5 1 2) scale(1)"><rect x="5" y="5" width="40" height="40" rx="3"/></g>`
    + `<svg x="9" width="30" viewBox="0 0 30 50"><ellipse class="a" cx="9" cy="20" rx="5"/></svg>`
    + `<path d="M25 15a6 4 20 1 1 5 5q4 4 0 8t-2 7c1 2 -3 4 -5 6z"/><line x2="3" y2="1"/></svg>`

expect open(every_feature.bytes, 1, 640) is :shapes(_, report) and report.taken == 4

const oddities: List<Text> =
  `0 - . e99 e-320 e308 99999 % é &# " < /> z {`.words().list().map(it => it.text())

type Spot = Int where 0 <= it < 1000

test "a file with any slips in it is opened or refused, and what opens can grow" (
  is_svg: Bool,
  slips: List<(Spot, u8)>,
) {
  var small = Garden(1, 640)
  expect small.plant(Outline.stroke(List.filled_by(5, i => Point { x: 900 + 100 * i, y: 900 })))
  saved = sheet_file.write(Keepsake(Artwork { garden: small }, Look {}))
  var file = (if is_svg { every_feature } else { saved[..] }).bytes.list()
  for (spot, oddity) in slips[..min(slips.size, 3)] {
    // It follows a digit, where it's the most likely to get past the markup.
    at = file[..spot * file.size / 1000].find_last_where(byte => byte.is_digit()) else 0
    file = concat([file[..=at], oddities[Int(oddity) % oddities.size], file[at + 1..]])
  }

  var sheet = match open(file, 1, 640) catch _ { return } {
    :sheet(opened, _) | :shapes(opened, _) => opened
  }

  for _ in 0..3 { _ = sheet.step() }
  kept = Keepsake(sheet, Look {})
  expect reopened(sheet_file.write(kept).bytes) == kept
}
