import ./shape_samples { points }

// Whether the check lets an outline lose its second point, with another outline on the sheet.
fn can_cut(outline: Outline, other: Outline) -> Bool {
  full = [outline, other]
  var thinning = Thinning.of_nothing(full)
  expect passes_check(thinning, full)
  _ = thinning.paths[0].points.remove(1)
  _ = thinning.stops[0].remove(1)
  passes_check(thinning, full)
}

// Its roof is at a y of 1000, and has a peak in the middle.
fn house(peak: Int) -> Outline {
  Outline.wall(points([(1000, 1000), (1100, 1000 - peak), (1200, 1000), (1100, 1150)]))
}

fn speck(y: Int) -> Outline { Outline.wall(points([(1099, y), (1101, y), (1100, y + 1)])) }
fn level_line(y: Int) -> Outline { Outline.stroke(points([(1000, y), (1200, y)])) }

test "the check refuses a path that strays, touches another or puts it on the wrong side" {
  expect can_cut(house(9), speck(5000)) and not can_cut(house(11), speck(5000))
  expect can_cut(house(9), speck(1001)) and not can_cut(house(9), speck(999))
  expect not can_cut(house(9), speck(995))
}

test "the check refuses a path that comes too near, unless it hasn't moved" {
  expect can_cut(house(-9), level_line(840)) and not can_cut(house(-9), level_line(841))
  expect can_cut(house(0), level_line(990))

  sagging = Outline.stroke(points([(1000, 1000), (1100, 1009), (1200, 1000)]))
  expect can_cut(sagging, level_line(920)) and not can_cut(sagging, level_line(921))
  expect not can_cut(Outline.stroke(points([(1000, 155), (1100, 164), (1200, 155)])), speck(5000))
}
