import ./elements

// The style of a rect with these attributes, in a file with this style sheet.
fn styled(attributes: Str, css: Str = "") -> Style {
  file = "<svg><rect id='box' class='big red' {attributes}/><style>{css}</style></svg>"
  found = elements.read(file)
  StyleSheet(found).style_of(found[1])
}

test "each way to hide an element" {
  (attributes, css) = each(
    ("display='none'", ""),
    ("opacity='0'", ""),
    ("style='fill: red; DISPLAY : None'", ""),
    ("style='/* ; */ opacity:0.0' opacity='1'", ""),
    ("display='inline'", "rect \{ display: none }"),
    ("", "<![CDATA[ .a, .red\{fill:url(a;b);display:none;} ]]>"),
    ("", "@import 'x'; @media print \{ * \{ display: block } } #box \{ opacity: 0% }"),
    ("", "rect.big \{ display: none } .red \{ display: block }"),
    ("", ".red \{ display: block } .big \{ display: none }"),
    ("style='display: block'", "* \{ display: none !important }"),
  )

  expect styled(attributes, css).is_hidden()
}

test "what doesn't hide an element" {
  (attributes, css) = each(
    ("opacity='0.1' fill='none'", ""),
    ("display='none' style='display: inline'", ""),
    ("style='font-family: \"a;display:none\"'", ""),
    ("style='display: block'", "#box \{ display: none }"),
    ("", "circle, .bigger, g rect, circle.red \{ display: none }"),
    ("", "/* rect \{ display: none } */ @media print \{ a \{ } rect \{ display: none } }"),
    ("", "#box \{ display: block } rect.red \{ display: none }"),
    ("", ".red \{ display: none; display: block }"),
  )

  expect not styled(attributes, css).is_hidden()
}

test "a selector doesn't match by its last part, whatever comes before that" {
  start = each("#guides", "g", "")
  joint = each(" > ", "+", " &gt; ", "&#62;", " <![CDATA[&gt;]]> ", " &child; ", ";")
  end = each("rect", "*", ".big", "#box")
  expect not styled("", "a \{ } {start}{joint}{end} \{ display: none }").is_hidden()
}

expect styled("visibility='collapse'").is_visible == some(false)
expect styled("visibility='hidden'", "rect \{ visibility: inherit }").is_visible is none

// Where the style takes the place (10, 0), in a viewport of 200 by 100.
fn moved_by(attributes: Str) -> Vector? {
  transform = try styled(attributes).transform_in(Vector { x: 200.0, y: 100.0 })
  transform.apply(Vector { x: 10.0 })
}

test "a transform is about its origin" {
  (attributes, x, y) = each(
    ("transform='scale(2)'", 20.0, 0.0),
    ("transform='scale(2)' style='transform: translate(1px, 2px)'", 11.0, 2.0),
    ("transform='scale(2)' transform-origin='5 1'", 15.0, -1.0),
    ("transform='scale(2)' transform-origin='center'", -80.0, -50.0),
    ("transform='scale(2)' transform-origin='bottom left'", 20.0, -100.0),
    ("transform='scale(2)' transform-origin='10% 1in'", 0.0, -96.0),
    ("style='transform-box: fill-box'", 10.0, 0.0),
  )

  expect moved_by(attributes) == some(Vector { x, y })
}

expect moved_by("transform='scale(2)' style='transform-box: fill-box'") is none
expect moved_by("transform='scale(2)' transform-origin='1em'") is none
