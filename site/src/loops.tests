import ./shape_samples { mm }

// Goes through the corners, which are in mm, with one move for each side.
fn through(corners: [(F64, F64)]) -> List<Vector> { corners.map(((x, y)) => mm(x, y)) }

// The first three sides of a square, which begin at (50, 50).
const three_sides: List<(F64, F64)> = [(50.0, 50.0), (150.0, 50.0), (150.0, 150.0), (50.0, 150.0)]

fn ending_after(last_corners: [(F64, F64)]) -> Ending {
  ending_of(in_short_legs(through(three_sides + last_corners)))
}

test "each way in which a path can end" {
  expect ending_after([(50.0, 57.0)]) == :apart
  expect ending_after([(50.0, 54.0)]) == :stops_short
  expect ending_after([(50.0, 52.0), (70.0, 52.0)]) is :overlaps(_)
  expect ending_after([(50.0, 52.0), (20.0, 52.0)]) is :runs_on(_)
}

test "loose ends are cut off only if they cross, and aren't just a few straight strokes" {
  crossing = through([(30.0, 50.0)] + three_sides[1..] + [(50.0, 30.0)])
  expect as_meant(Trail { places: in_short_legs(crossing), is_closed: false }).is_closed

  clear = in_short_legs(through(three_sides + [(50.0, 52.0), (20.0, 52.0)]))
  drawn = Trail { places: each(crossing, clear), is_closed: false }
  expect as_meant(drawn) == drawn
}
