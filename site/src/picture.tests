// Reads the pixels of a PNG as a canvas writes it, with a byte each for red, green, blue and alpha.
import codec
import test_tabs { TestColor }
import ./inflate { inflate }

// Each row of `rows` begins with a byte that says how it was filtered.
pub type Picture { pub readonly width: Int, pub readonly height: Int, rows: List<u8> }

pub fn Picture.new(png: [u8]) -> Picture {
  expect png[1..4] == "PNG".bytes and png[24..29] == [8, 6, 0, 0, 0]
  var stream = List<u8>(), at = 8
  while at < png.size {
    size = number_at(png, at)
    if png[at + 4..at + 8] == "IDAT".bytes { stream.extend(png[at + 8..at + 8 + size]) }
    at += size + 12
  }

  var picture = Picture {
    width: number_at(png, 16),
    height: number_at(png, 20),
    rows: inflate(stream),
  }

  expect picture.rows.size == picture.height * picture.row_size()
  for y in 0..picture.height { picture.unfilter(y) }
  picture
}

fn number_at(png: [u8], at: Int) -> Int { Int(png.be32(at) else panic("the file is cut short")) }

fn Picture.row_size(self) -> Int { 1 + 4 * @width }

// Each byte is stored as its difference from a guess that's made from the pixels before it.
fn Picture.unfilter(edit self, y: Int) {
  size = @row_size()
  (start, filter) = (y * size + 1, @rows[y * size])
  for at in start..start + size - 1 {
    left = if at >= start + 4 { Int(@rows[at - 4]) } else { 0 }
    above = if y > 0 { Int(@rows[at - size]) } else { 0 }
    guess = match filter {
      0 => 0
      1 => left
      2 => above
      3 => (left + above) / 2
      4 => paeth(left, above, if y > 0 and at >= start + 4 { Int(@rows[at - size - 4]) } else { 0 })
      else => panic("there's no such filter")
    }

    @rows[at] = u8.wrap(Int(@rows[at]) + guess)
  }
}

fn paeth(left: Int, above: Int, corner: Int) -> Int {
  (to_left, to_above) = ((above - corner).abs(), (left - corner).abs())
  to_corner = (left + above - 2 * corner).abs()
  if to_left <= min(to_above, to_corner) {
    left
  } else if to_above <= to_corner {
    above
  } else {
    corner
  }
}

pub fn Picture.pixel(self, x: Int, y: Int) -> TestColor {
  at = y * @row_size() + 1 + 4 * x
  TestColor { r: @rows[at], g: @rows[at + 1], b: @rows[at + 2], a: @rows[at + 3] }
}

// The color at a place that's given in the sheet's units.
pub fn Picture.at(self, x: Int, y: Int) -> TestColor {
  @pixel(x * @width / 20000, y * @height / 20000)
}

// Python wrote this file, with a different filter for each row and its data in two chunks.
test "every filter is undone" {
  file = "iVBORw0KGgoAAAANSUhEUgAAAAMAAAAFCAYAAACAcVaiAAAAFElEQVR4nGNgYOD9n2jK++/QFd6/jJqR"
    + "INMNbNEAAAAxSURBVI77/8T57v+ZqiMZGKoj3YG4j4FZfhN7w/TjfQzTa4wYWOSBMvKm7gzykTIMAP1m"
    + "FIlnutPAAAAAAElFTkSuQmCC"
  picture = Picture(codec.from_base64(file) else panic("it's base64"))
  expect (picture.width, picture.height) == (3, 5)
  for y in 0..5 {
    for x in 0..3 {
      (r, g, b) = (x * 97 + y * y * 41, x * x * 53 + y * 89, x * y * 71 + 13)
      expect picture.pixel(x, y) == TestColor { r: r % 256, g: g % 256, b: b % 256, a: 255 - x }
    }
  }
}
