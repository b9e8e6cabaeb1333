// What the tests of opening an SVG share.
import ./outline { Outline }

pub fn full_page(contents: Str) -> Text {
  page(`width="200mm" height="200mm" viewBox="0 0 200 200"`, contents)
}

pub fn page(attributes: Str, contents: Str) -> Text {
  "<svg xmlns=\"http://www.w3.org/2000/svg\" {attributes}>{contents}</svg>"
}

// Its kind, and its left, top, right and bottom in mm.
pub fn described(outline: Outline) -> Text {
  kind = if outline.role == :wall { "wall" } else if outline.is_closed { "ring" } else { "line" }
  (xs, ys) = (outline.points.map(it => it.x).sorted(), outline.points.map(it => it.y).sorted())
  sides = [xs[0], ys[0], xs[xs.size - 1], ys[ys.size - 1]]
  "{kind} {sides.map(side => (F64(side) / 100.0).to_fixed(1).without_trailing_zeros()).join(" ")}"
}

// One square that can be taken, and something to leave out for each reason.
pub const mixed_bag = `<rect x="20" y="20" width="60" height="60"/>`
  + `<rect x="60" y="60" width="60" height="60"/><polygon points="130,20 180,70 180,20 130,70"/>`
  + `<circle cx="150" cy="150" r="0.5"/><circle cx="190" cy="120" r="20"/>`
  + `<rect x="20" y="140" width="40" height="40" style="display:none"/><text x="90" y="180">Hi</text>`
