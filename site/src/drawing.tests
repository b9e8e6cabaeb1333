import ./shape_samples { box_wall, mm, points }

fn outline(role: Role, is_closed: Bool, pairs: [(Int, Int)]) -> Outline {
  Outline { role, is_closed, points: points(pairs) }
}

const square: List<(Int, Int)> = [(100, 100), (300, 100), (300, 300), (100, 300)]

// A box from 10 to 15 mm each way, whose nodes take the first 20 ids.
fn wall() -> Outline { box_wall(mm(10.0, 10.0), mm(15.0, 15.0)) }

fn walled_line() -> Drawing {
  var drawing = Drawing()
  expect drawing.add(wall())
  expect drawing.add(outline(:living, false, [(1200, 1250), (1300, 1250)]))
  drawing
}

test "a line bends where it's told to, but not through a wall or within 1.6 mm of it" {
  var drawing = walled_line()
  expect not drawing.insert(1, 0, Point { x: 1250, y: 1341 })
  expect drawing.insert(1, 0, Point { x: 1250, y: 1340 })
  for x in [1500, 1341] { expect not drawing.move(21, Point { x, y: 1250 }) }
  expect drawing.move(21, Point { x: 1340, y: 1250 })
  expect drawing.outlines()
    == [wall(), outline(:living, false, [(1200, 1250), (1250, 1340), (1340, 1250)])]
}

test "a fixed node stays put until it's freed, and a wall can't be freed" {
  var drawing = walled_line()
  drawing.set_fixed(1, 0, true)
  expect not drawing.move(20, Point { x: 1200, y: 1240 })
  expect not drawing.insert(1, 0, Point { x: 1250, y: 1240 })
  drawing.set_fixed(1, 0, false)
  expect drawing.move(20, Point { x: 1200, y: 1240 })

  drawing.set_fixed(0, 0, false)
  expect not drawing.move(0, Point { x: 990, y: 990 })
}

test "a dot, an open wall and a loop of two points aren't lines" {
  var drawing = Drawing()
  expect not drawing.add(outline(:living, false, square[..1]))
  expect not drawing.add(outline(:wall, false, square))
  expect not drawing.add(outline(:living, true, square[..2]))
  expect drawing.outlines().is_empty()
}

fn strokes(lines: [List<(Int, Int)>]) -> Drawing {
  var drawing = Drawing()
  for pairs in lines { expect drawing.add(outline(:living, false, pairs)) }
  drawing
}

test "a line may come to 0.8 mm from another, and a narrower place may only widen" {
  var drawing = strokes([[(1000, 1030), (1000, 1130)], [(950, 1000), (1050, 1000)]])
  expect not drawing.move(0, Point { x: 1000, y: 1029 })
  expect not drawing.insert(0, 0, Point { x: 1000, y: 1100 })
  expect drawing.move(0, Point { x: 990, y: 1030 }) and drawing.move(0, Point { x: 1000, y: 1050 })
  expect not drawing.move(0, Point { x: 1000, y: 1049 })
  expect drawing.move(0, Point { x: 1000, y: 1090 }) and drawing.move(0, Point { x: 1000, y: 1080 })
  expect not drawing.move(0, Point { x: 1000, y: 1079 })
}

test "the tip of a hairpin can't lengthen, which would leave its two sides pressed together" {
  (narrow, wide) = (
    [(1000, 1000), (1100, 1000), (1100, 1079), (1000, 1079)],
    [(1000, 1000), (1100, 1000), (1100, 1080), (1000, 1080)],
  )
  var refused = strokes([narrow]), allowed = strokes([wide])
  expect not refused.insert(0, 1, Point { x: 1150, y: 1040 })
  expect allowed.insert(0, 1, Point { x: 1150, y: 1040 })
}

test "the far end of a link can't be pressed to a wall, though its other end is close to it" {
  ends: List<(Int, Int)> = [(1250, 1130), (1250, 1030)]
  is_first = each(true, false)
  var drawing = Drawing()
  expect drawing.add(wall())
  expect drawing.add(outline(:living, false, if is_first { ends } else { ends.reversed() }))
  id = if is_first { 20 } else { 21 }
  expect not drawing.move(id, Point { x: 1300, y: 1070 })
  expect drawing.move(id, Point { x: 1260, y: 1140 })
}
