import math { tau }
import ./drawing { Drawing }
import ./geometry { Point }
import ./shape_samples { mm, path_of }
import ./slow_model { Path, gap_between }

fn dragged(tool: Tool, path: [Vector]) -> Outline? {
  var gesture = Gesture(tool, path[0])
  for place in path[1..] { gesture.go_to(place) }
  gesture.outline()
}

fn is_accepted(outline: Outline) -> Bool {
  var drawing = Drawing()
  drawing.add(outline)
}

// Goes round a circle of 20 mm that widens and narrows a little, as a hand would.
fn hand_drawn_circle(turns: F64, samples: Int) -> List<Vector> {
  List.filled_by(samples + 1, i => {
    angle = turns * tau * F64(i) / F64(samples)
    mm(100.0, 100.0) + mm(angle.cos(), angle.sin()) * (20.0 + (angle * 2.5).sin())
  })
}

test "a loop that stops just short or overshoots is closed without a crossing" {
  (tool, turns) = (each(Tool.line, Tool.freehand), each(0.97, 1.0, 1.03, 1.1, 1.2))
  outline = dragged(tool, hand_drawn_circle(turns, each(40, 97, 300))) else panic("too small")
  expect outline.is_closed and is_accepted(outline)
  expect outline.length().is_near(tau * 2000.0, 400.0)
}

test "a horseshoe stays open as a line, and is closed as a parcel" {
  horseshoe = hand_drawn_circle(0.8, 60)
  expect dragged(:line, horseshoe)?.is_closed == false
  expect dragged(:freehand, horseshoe)?.is_closed == true
}

test "a click makes a short stroke or a small ring, even in a corner, but no parcel" {
  click = [each(mm(50.0, 50.0), mm(0.0, 0.0), mm(200.0, 200.0))]
  for tool in [Tool.line, Tool.ring] {
    outline = dragged(tool, click) else panic("a click makes a line")
    expect is_accepted(outline) and outline.is_closed == (tool == :ring)
  }

  expect [Tool.box, Tool.oval, Tool.freehand].all(tool => dragged(tool, click) is none)
}

test "a sliver isn't a parcel" {
  expect dragged(each(Tool.box, Tool.oval, Tool.freehand), [mm(10.0, 10.0), mm(90.0, 14.0)]) is none
}

test "a box that's dragged off the sheet stops just inside its edge" {
  outline = dragged(:box, [mm(150.0, 50.0), mm(260.0, -30.0)]) else panic("too small")
  expect outline.points.has(Point { x: 19900, y: 100 })
  expect outline.length() == 2.0 * (4900.0 + 4900.0)
}

type Place = Int where -2000 <= it <= 22000

test "any box, oval or ring can be planted on an empty sheet" (
  x1: Place,
  y1: Place,
  x2: Place,
  y2: Place,
) {
  path = [Vector { x: F64(x1), y: F64(y1) }, Vector { x: F64(x2), y: F64(y2) }]
  for tool in [Tool.box, Tool.oval, Tool.ring] {
    if dragged(tool, path) is some(outline) { expect is_accepted(outline) }
  }
}

// Goes from corner to corner, a millimeter at a time.
fn traced(corners: [Vector]) -> List<Vector> { shapes.evenly_spaced(corners, false).map(Vector.of) }

test "a bottle that's drawn from its stopper keeps the stopper" {
  right = [(104, 30), (115, 30), (115, 50), (102, 50), (102, 60), (160, 60), (160, 160)]
  corners = right + right.reversed().map(((x, y)) => (200 - x, y))
  path = traced(corners.map(((x, y)) => mm(F64(x), F64(y))))
  outline = dragged(each(Tool.freehand, Tool.line), path) else panic("too small")
  expect is_accepted(outline) and outline.points.any(point => point.y == 3000)
}

type HalfWidth = Int where 1 <= it <= 6
type Percent = Int where 0 <= it < 100
type Overshoot = Int where -12 <= it <= 12

test "wherever a vase is begun, and a little short or long, all that was drawn is planted" (
  widths: [HalfWidth; 5],
  start: Percent,
  overshoot_mm: Overshoot,
) {
  // Squaring the widths gives narrow necks and wide bellies alike.
  right = List.filled_by(5, i => mm(100.0 + F64(widths[i] * widths[i]), 40.0 + 30.0 * F64(i)))
  left = right.reversed().map(place => Vector { x: 20000.0 - place.x, y: place.y })
  round = shapes.evenly_spaced(right + left, true).map(Vector.of)
  first = round.size * start / 100
  path = List.filled_by(round.size + overshoot_mm + 1, i => round[(first + i) % round.size])
  for tool in [Tool.freehand, Tool.line] {
    outline = dragged(tool, path) else {
      expect tool == :freehand and widths.all(width => width == 1)
      continue
    }

    expect is_accepted(outline)
    expect outline.is_closed or (tool == :line and overshoot_mm < -4)
    for place in path {
      expect outline.points.any(point => (Vector.of(point) - place).length() < 700.0)
    }
  }
}

test "a lasso whose ends cross and run on loses them, and isn't refused" {
  corners = [(30, 50), (150, 50), (150, 150), (50, 150), (50, 30)]
  path = traced(corners.map(((x, y)) => mm(F64(x), F64(y))))
  outline = dragged(each(Tool.freehand, Tool.line), path) else panic("too small")
  expect outline.is_closed and is_accepted(outline) and outline.length().is_near(40000.0, 600.0)
}

// Goes from corner to corner, in moves of `stride` mm and a shorter one to finish each side.
fn swept(corners: [Vector], stride: Int) -> List<Vector> {
  var path: List<Vector> = [corners[0]]
  for corner in corners[1..] {
    while (corner - path[path.size - 1]).length() > 100.0 * F64(stride) {
      path.push(
        path[path.size - 1] + (corner - path[path.size - 1]).limited_to(100.0 * F64(stride))
      )
    }

    path.push(corner)
  }

  path
}

// How near an outline comes to a place, in mm.
fn miss_mm(outline: Outline, place: Vector) -> F64 {
  spot = Path { points: [place.nearest_point()], is_closed: true }
  gap_between(spot, path_of(outline)) / 100.0
}

const triangle: List<Vector> = [mm(100.0, 20.0), mm(140.0, 180.0), mm(60.0, 180.0)]
const square: List<Vector> = [mm(40.0, 40.0), mm(160.0, 40.0), mm(160.0, 160.0), mm(40.0, 160.0)]

test "a loop that's begun at a corner keeps all its corners, however quickly it's drawn" {
  corners = each(triangle, square)
  path = swept(corners + [corners[0]], each(2, 10, 20, 40, 200))
  outline = dragged(each(Tool.freehand, Tool.line), path) else panic("too small")
  expect outline.is_closed and is_accepted(outline)
  for corner in corners { expect miss_mm(outline, corner) <= 1.0 }
}

test "a triangle that stops 4 mm short, or carries on for 10 mm, is one closed loop" {
  [tip, right, left] = triangle[..] else panic("it has three corners")
  ending: List<Vector> =
    each([tip + (left - tip).limited_to(400.0)], [tip, tip + (right - tip).limited_to(1000.0)])
  path = swept(triangle + ending, each(2, 10, 20, 40))
  outline = dragged(each(Tool.freehand, Tool.line), path) else panic("too small")
  expect outline.is_closed and is_accepted(outline)
  for corner in triangle { expect miss_mm(outline, corner) <= 1.0 }
}

type Stride = Int where 2 <= it <= 100
type Radii = List<Percent> where 3 <= it.size <= 7
type RunOn = Int where -4 <= it <= 15

test "wherever any polygon is begun and ended, at any speed, all that was drawn is in the loop" (
  radii: Radii,
  start: Percent,
  stride: Stride,
  run_on_mm: RunOn,
) {
  corners = List.filled_by(radii.size, i => {
    angle = tau * F64(i) / F64(radii.size)
    mm(100.0, 100.0) + mm(angle.cos(), angle.sin()) * (30.0 + 0.6 * F64(radii[i]))
  })

  // It's begun on the first side, and goes twice round until it's cut to length.
  begun = corners[0] + (corners[1] - corners[0]) * (F64(start) / 100.0)
  var left = shapes.path_length(corners + [corners[0]]) + 100.0 * F64(run_on_mm)
  var drawn: List<Vector> = [begun]
  for corner in corners[1..] + corners {
    side = corner - drawn[drawn.size - 1]
    drawn.push(drawn[drawn.size - 1] + side.limited_to(left))
    left -= side.length()
    if left <= 0.0 { break }
  }

  path = swept(drawn, stride)
  for tool in [Tool.freehand, Tool.line] {
    outline = dragged(tool, path) else panic("too small")
    expect outline.is_closed and is_accepted(outline)

    // A first or last move may be ironed out as a shake, and ends that overlap may be trimmed.
    let_off = if run_on_mm > 0 { 600.0 } else { 120.0 }
    for place in path {
      is_at_an_end = [begun, path[path.size - 1]].any(end => (place - end).length() < let_off)
      expect miss_mm(outline, place) <= if is_at_an_end { 6.0 } else { 1.0 }
    }
  }
}

test "a brush is wherever the pointer is, on the sheet or off it" (
  start: (Place, Place),
  moves: List<(Place, Place)>,
) {
  places = ([start] + moves).map(((x, y)) => Vector { x: F64(x), y: F64(y) })
  var gesture = Gesture(each(Tool.feed, Tool.fix, Tool.wash), places[0])
  expect gesture.tip == places[0]
  for place in places[1..] {
    gesture.go_to(place)
    expect gesture.tip == place
  }
}
