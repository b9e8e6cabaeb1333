// The sets of colors that a picture can be painted in.
import colors { Color }
import json { Json }

// A line is `old` where it stopped growing long ago, and `young` where it has just had room. A loop
// is filled with `body`, and its layers run from that down to `deep` or up to `peak`. An open
// line's layers run to `haze`, which a line has to stand out against, and which is also its rim.
pub table Ink | label: Str | paper: Hex | wall: Hex | old: Hex | young: Hex | body: Hex | deep: Hex
    | peak: Hex | haze: Hex {
  reef      | "Reef"      | 0x0c2733 | 0x4f8794 | 0xff9d7a | 0xfff0d2 | 0xe8604f | 0x2a2352 | 0xffe6b8 | 0x2a2352
  lettuce   | "Lettuce"   | 0xf6f2e0 | 0x9a9471 | 0x173d25 | 0x2f6b24 | 0x6fae3c | 0x1d4a2c | 0xf4f7b8 | 0xe2ecb4
  cortex    | "Cortex"    | 0x24101f | 0x8c5670 | 0xf593ae | 0xffe3e1 | 0xcb4d7c | 0x3f1234 | 0xffdcd6 | 0x3f1234
  ember     | "Ember"     | 0x15110f | 0x7a6450 | 0xffae3d | 0xfff3c4 | 0xdb4a1a | 0x3d0d0a | 0xffe27a | 0x3d0d0a
  cyanotype | "Cyanotype" | 0x123c78 | 0x7fa4d6 | 0xbcdcff | 0xffffff | 0x4d8fd6 | 0x0a2148 | 0xf0f8ff | 0x0a2148
  pen       | "Pen"       | 0xffffff | 0x171717 | 0x171717 | 0x171717 | 0xbdbdbd | 0x555555 | 0xffffff | 0xf4f4f4
}

pub Ink is Json

// A color that's written as 0xRRGGBB.
pub type Hex = Int where 0 <= it <= 0xffffff

pub fn color(hex: Hex) -> Color {
  colors.rgb(u8.wrap(hex >> 16), u8.wrap(hex >> 8), u8.wrap(hex))
}

// The color that looks to be `share` of the way from one to the other.
pub fn blend(from: Hex, to: Hex, share: F64) -> Color {
  (a, b) = (color(from).to_oklab(), color(to).to_oklab())
  colors.oklab(a.0 + (b.0 - a.0) * share, a.1 + (b.1 - a.1) * share, a.2 + (b.2 - a.2) * share)
}

expect blend(0x102030, 0xffeedd, 0.0) == colors.rgb(0x10, 0x20, 0x30)
expect blend(0x102030, 0xffeedd, 1.0) == colors.rgb(0xff, 0xee, 0xdd)
