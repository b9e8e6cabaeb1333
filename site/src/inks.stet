// The sets of colors that a picture can be painted in.

// A color, written as 0xRRGGBB.
pub type Color = Int where 0 <= it <= 0xffffff

// A line is `old` where it stopped growing long ago, and `young` where it has just had room. Layers
// run from `deep` to `body`, which also fills a loop.
pub table Ink | label: Str | paper: Color | wall: Color | deep: Color | body: Color | old: Color
    | young: Color {
  reef      | "Reef"      | 0x0c2733 | 0x4f8794 | 0x2a2352 | 0xe8604f | 0xff9d7a | 0xfff0d2
  lettuce   | "Lettuce"   | 0xf6f2e0 | 0x9a9471 | 0x1d4a2c | 0x86bb45 | 0x173d25 | 0x3f7f2b
  cortex    | "Cortex"    | 0x24101f | 0x8c5670 | 0x3f1234 | 0xcb4d7c | 0xf593ae | 0xffe3e1
  ember     | "Ember"     | 0x15110f | 0x7a6450 | 0x4a1208 | 0xe2661a | 0xffae3d | 0xfff3c4
  cyanotype | "Cyanotype" | 0x123c78 | 0x7fa4d6 | 0x0a2148 | 0x4d8fd6 | 0xbcdcff | 0xffffff
  pen       | "Pen"       | 0xffffff | 0x171717 | 0x8a8a8a | 0xe6e6e6 | 0x171717 | 0x171717
}

pub fn css_color(color: Color) -> Text { "#{color.hex(6)}" }

// The color that's `share` of the way from one to the other.
pub fn blend(from: Color, to: Color, share: F64) -> Color {
  var color = 0
  for shift in [16, 8, 0] {
    (low, high) = (F64((from >> shift) & 255), F64((to >> shift) & 255))
    color = color * 256 + (low + (high - low) * share).round().to_int_clamped(0, 255)
  }

  color
}

expect css_color(blend(0x0010ff, 0x1030ff, 0.25)) == "#0418ff"
