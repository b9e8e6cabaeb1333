// Where a transform takes the place (1, 2).
fn moved_by(list: Str) -> (F64, F64)? {
  place = (try Transform.read(list)).apply(Vector { x: 1.0, y: 2.0 })
  (place.x.round_to(6), place.y.round_to(6))
}

test "each kind of transform" {
  (list, x, y) = each(
    ("", 1.0, 2.0),
    ("none", 1.0, 2.0),
    ("translate(10)", 11.0, 2.0),
    ("translate(10-20)", 11.0, -18.0),
    ("scale(3)", 3.0, 6.0),
    ("scale (3, -1)", 3.0, -2.0),
    ("rotate(90)", -2.0, 1.0),
    ("rotate(90 1 1)", 0.0, 1.0),
    ("skewX(45)", 3.0, 2.0),
    ("skewY(45)", 1.0, 3.0),
    ("matrix(1 2 3 4 5 6)", 12.0, 16.0),
    ("translateX(1in) translateY(2px) scaleX(2) scaleY(3)", 98.0, 8.0),
    ("rotate(0.25turn) rotate(-90deg) rotate(0rad)", 1.0, 2.0),
  )

  expect moved_by(list) == some((x, y))
}

// The last in a list is done first.
expect moved_by("translate(10 0), scale(2)rotate(90)") == some((6.0, 2.0))

test "a transform that can't be read isn't guessed at" {
  list = each("scale(1 2 3)", "scale()", "scale(2", "rotate(9 1)", "spin(1)", "translate(5%)", "x")
  expect Transform.read(list) is none
}
