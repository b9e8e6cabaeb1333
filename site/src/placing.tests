import ./svg_file
import ./svg_samples { described, full_page, page }

fn placed_in(file: Str) -> List<Text> {
  placed(svg_file.read(file)).map(it => match it {
    :outline(outline) => described(outline)
    :too_small => "too small"
    :off_sheet => "off the sheet"
  })
}

test "a small page in real units is centered at true size, and any other is fitted" {
  (attributes, wall) = each(
    (`width="100mm" height="5cm" viewBox="0 0 100 50"`, "wall 60 85 100 105"),
    (`width="1in" height="2in"`, "wall 90 77.3 100.5 82.5"),
    (`width="200mm" height="200mm" viewBox="0 0 100 50"`, "wall 20 70 100 110"),
    (`width="210mm" height="100mm" viewBox="0 0 100 50"`, "wall 10 55 190 145"),
    (`width="100" height="50"`, "wall 10 55 190 145"),
    (`width="100mm" viewBox="0 0 100 50"`, "wall 10 55 190 145"),
    ("", "wall 10 55 190 145"),
  )

  expect placed_in(page(attributes, `<rect x="10" y="10" width="40" height="20"/>`)) == [wall]
}

test "outlines are fitted together, without the background or what's hidden" {
  shapes = `<rect width="9" height="9"/><line x2="-99" display="none"/><path d="M1 1h1v1zM3 2v5"/>`
  expect placed_in(page(`viewBox="0 0 9 9"`, shapes))
    == ["wall 70 10 100 40", "line 130 40 130 190"]
}

expect placed_in(page("", `<path d="M5 5h0"/>`)) == ["too small"]

test "what each outline becomes" {
  (shape, fate) = each(
    (`<path d="M10 10h20v20z"/>`, "wall 10 10 30 30"),
    (`<polyline points="10,10 30,10 30,30 10,10"/>`, "wall 10 10 30 30"),
    (`<polyline points="10,10 30,10 30,30 10,10.1"/>`, "line 10 10 30 30"),
    (`<g id="1 lines"><path d="M10 10h20v20z"/></g>`, "ring 10 10 30 30"),
    (`<g id="1 lines"><path d="M10 10h20v20"/></g>`, "line 10 10 30 30"),
    (`<circle cx="7.3" cy="7.3" r="1"/>`, "wall 6.3 6.3 8.3 8.3"),
    (`<path d="M10.1 10h2"/>`, "line 10.1 10 12.1 10"),
    (`<rect x="10" y="10" width="1.99" height="1.99"/>`, "too small"),
    (`<circle cx="-9" r="0.5"/>`, "too small"),
    (`<circle cx="100" cy="100" r="100"/>`, "wall 0 0 200 200"),
    (`<circle cx="100" cy="100.02" r="100"/>`, "off the sheet"),
    (`<path d="M10 9Q20 -5 30 9"/>`, "line 10 2 30 9"),
    (`<path d="M10 9Q20 -10 30 9"/>`, "off the sheet"),
  )

  expect placed_in(full_page(shape)) == [fate]
}

test "20 m of outlines are allowed, counting those that will be left out" {
  squares = `<rect x="9" y="9" width="100" height="100"/>`.repeat(50)
  expect placed_in(full_page(squares)).size == 50
  more = each(`<path d="M9 9h0.1"/>`, `<path d="M-9 9h3"/>`, `<path d="M9 9C1e90 0 0 1e90 9 19"/>`)
  expect placed_in(full_page(squares + more)) fails Refusal.too_long
}
