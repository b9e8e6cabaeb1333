import math { tau }
import ./tracing { Subpath }
import ./transform { Transform }

fn traced(data: Str) -> Tracing? {
  var tracing = Tracing()
  is_read = tracing.add_shape(Transform {}, (edit it) => trace(edit it, data))
  expect is_read or tracing.subpaths.is_empty()
  if is_read { tracing } else { none }
}

fn flat(tracing: Tracing, subpath: Subpath) -> List<Vector> {
  tracing.flattened(subpath, Transform {}, 1e9) else panic("it's too long")
}

// Each subpath's points, with a Z if it's closed.
fn written_out(data: Str) -> List<Text> {
  tracing = traced(data) else panic("it wasn't read")
  tracing.subpaths.map(subpath => {
    points = flat(tracing, subpath).map(it => it.nearest_point())
    points.map(it => "{it.x},{it.y}").join(" ") + if subpath.is_closed { "Z" } else { "" }
  })
}

expect written_out("M1 2 3 4H9V8L5 6") == ["1,2 3,4 9,4 9,8 5,6"]
expect written_out("m1 2 2 2h6v4l-4-2 1 1") == ["1,2 3,4 9,4 9,8 5,6 6,7"]
expect written_out("M5 5h4v4z m1 1h2 M0 0 M7 7z") == ["5,5 9,5 9,9Z", "6,6 8,6"]
expect written_out("M5 5h4v4Zv-3") == ["5,5 9,5 9,9Z", "5,5 5,2"]
expect written_out(" ").is_empty()

test "the short forms of curves and arcs mean the same as the long ones" {
  (short, long) = each(
    ("M10 50c0-40 40-40 40 0s40 40 40 0", "M10 50C10 10 50 10 50 50C50 90 90 90 90 50"),
    ("M10 50q15-30 30 0t30 0 30 0", "M10 50Q25 20 40 50Q55 80 70 50Q85 20 100 50"),
    ("M10 50Q25 20 40 50S60 90 90 50", "M10 50Q25 20 40 50C40 50 60 90 90 50"),
    ("M10 50a20 30 0 0140 0", "M10 50A20,30,0,0,1,50,50"),
    ("M10 50A2 -3 0 0 1 50 50", "M10 50A20 30 0 0 1 50 50"),
    ("M10 50A0 9 0 0 1 50 50A5 5 0 1 1 50 50", "M10 50H50"),
  )

  expect written_out(short) == written_out(long)
}

test "a path with a mistake in it isn't read at all" {
  expect traced(
    each(
      "L1 1",
      "M0 0h5v5zM1 1L2",
      "M0 0h5z 1",
      "M0 0X1 1",
      "M0 0hv1",
      "M0 0A1 1 0 2 1 5 5",
      "M0 0LNaN 1",
      "M0 0h1e200",
    )
  ) is none
}

type Degrees = Int where 0 <= it < 360
type Radius = Int where 100 <= it <= 9000

test "an arc follows its ellipse" (
  wide: Radius,
  tall: Radius,
  tilt: Degrees,
  from: Degrees,
  by: Degrees,
) {
  if by == 0 { return }
  is_clockwise = each(true, false)
  on_ellipse = Transform.turn(F64(tilt).to_radians()).after(Transform.scale(F64(wide), F64(tall)))
  places = List.filled_by(2001, i => {
    angle = (F64(from) + F64(if is_clockwise { by } else { -by }) * F64(i) / 2000.0) * tau / 360.0
    on_ellipse.apply(Vector { x: angle.cos(), y: angle.sin() })
  })

  flags = "{if by > 180 { 1 } else { 0 }} {if is_clockwise { 1 } else { 0 }}"
  (start, end) = (places[0], places[2000])
  tracing = traced("M{start.x} {start.y}A{wide} {tall} {tilt} {flags} {end.x} {end.y}")
    else panic("it wasn't read")
  for place in flat(tracing, tracing.subpaths[0]) {
    expect places.any(it => (it - place).length() < 15.0)
  }

  bounds = tracing.bounds(tracing.subpaths[0])
  (xs, ys) = (places.map(it => it.x).sorted(), places.map(it => it.y).sorted())
  expect (bounds.low - Vector { x: xs[0], y: ys[0] }).length() < 0.5
  expect (bounds.high - Vector { x: xs[2000], y: ys[2000] }).length() < 0.5
}

test "the bounds are the curve's, and not its handles'" {
  tracing = traced("M60 100Q100 60 140 100") else panic("it wasn't read")
  bounds = tracing.bounds(tracing.subpaths[0])
  expect bounds.low.y.is_near(80.0, 1e-9) and bounds.high == Vector { x: 140.0, y: 100.0 }
}
