import ./slow_model { is_covered }

fn segment(x1: Coordinate, y1: Coordinate, x2: Coordinate, y2: Coordinate) -> Segment {
  Segment { start: Point { x: x1, y: y1 }, end: Point { x: x2, y: y2 } }
}

test "crossing, touching and overlapping all count as meeting" {
  level = segment(0, 5, 10, 5)
  expect not are_apart(level, segment(5, 0, 5, 10))
  expect not are_apart(level, segment(5, 0, 5, 5))
  expect not are_apart(level, segment(10, 5, 20, 9))
  expect not are_apart(level, segment(8, 5, 30, 5))
  expect are_apart(level, segment(11, 5, 30, 5))
  expect are_apart(level, segment(5, 0, 5, 4))
}

test "a miss by one unit is still a miss across the whole sheet" {
  diagonal = segment(0, 0, sheet_size, sheet_size)
  expect are_apart(diagonal, segment(1, 0, sheet_size, sheet_size - 1))
  expect not are_apart(diagonal, segment(1, 0, sheet_size - 1, sheet_size))
}

test "only a turn of 180 degrees folds back" {
  level = segment(0, 5, 10, 5)
  expect folds_back(level, Point { x: 4, y: 5 })
  expect not folds_back(level, Point { x: 4, y: 6 })
  expect not folds_back(level, Point { x: 14, y: 5 })
}

type Small = Int where 0 <= it <= 3
data SmallSegment { x1: Small, y1: Small, x2: Small, y2: Small }

// Segments this small can only meet at a fraction whose denominator is at most 18.
fn meet_by_search(a: SmallSegment, b: SmallSegment) -> Bool {
  for n in 1..=18 {
    for s in 0..=n {
      for t in 0..=n {
        is_same_x = a.x1 * (n - s) + a.x2 * s == b.x1 * (n - t) + b.x2 * t
        is_same_y = a.y1 * (n - s) + a.y2 * s == b.y1 * (n - t) + b.y2 * t
        if is_same_x and is_same_y { return true }
      }
    }
  }

  false
}

test "segments are apart exactly when a search finds no common point" (
  a: SmallSegment,
  b: SmallSegment,
) {
  expect are_apart(segment(a.x1, a.y1, a.x2, a.y2), segment(b.x1, b.y1, b.x2, b.y2))
    == not meet_by_search(a, b)
}

test "a point is outside a triangle, even a flat one, exactly when the slow model says so" {
  spots = List.filled_by(16, i => Point { x: i % 4, y: i / 4 })
  for a in spots {
    for b in spots {
      for c in spots {
        expect spots.all(
          spot => is_outside(spot, Triangle { a, b, c }) != is_covered(spot, a, b, c)
        )
      }
    }
  }
}
