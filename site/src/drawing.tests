fn outline(role: Role, is_closed: Bool, pairs: [(Int, Int)]) -> Outline {
  Outline { role, is_closed, points: pairs.map(((x, y)) => Point { x, y }) }
}

const square: List<(Int, Int)> = [(100, 100), (300, 100), (300, 300), (100, 300)]

fn walled_line() -> Drawing {
  var drawing = Drawing()
  expect drawing.add(outline(:wall, true, square))
  expect drawing.add(outline(:living, false, [(150, 200), (250, 200)]))
  drawing
}

test "a line bends where it's told to, but not through a wall" {
  var drawing = walled_line()
  expect not drawing.insert(1, 0, Point { x: 200, y: 320 })
  expect drawing.insert(1, 0, Point { x: 200, y: 280 })
  expect not drawing.move(5, Point { x: 300, y: 200 })
  expect drawing.move(5, Point { x: 299, y: 200 })
  expect drawing.outlines()
    == [outline(:wall, true, square), outline(:living, false, [(150, 200), (200, 280), (299, 200)])]
}

test "a fixed node stays put until it's freed, and a wall can't be freed" {
  var drawing = walled_line()
  drawing.set_fixed(1, 0, true)
  expect not drawing.move(4, Point { x: 150, y: 190 })
  expect not drawing.insert(1, 0, Point { x: 200, y: 190 })
  drawing.set_fixed(1, 0, false)
  expect drawing.move(4, Point { x: 150, y: 190 })

  drawing.set_fixed(0, 0, false)
  expect not drawing.move(0, Point { x: 90, y: 90 })
}

test "a dot, an open wall and a loop of two points aren't lines" {
  var drawing = Drawing()
  expect not drawing.add(outline(:living, false, square[..1]))
  expect not drawing.add(outline(:wall, false, square))
  expect not drawing.add(outline(:living, true, square[..2]))
  expect drawing.outlines().is_empty()
}

const diamond: List<(Int, Int)> = [(1000, 840), (1160, 1000), (1000, 1160), (840, 1000)]

fn ring_beside(speck: [(Int, Int)]) -> Drawing {
  var drawing = Drawing()
  expect drawing.add(outline(:living, true, diamond))
    and drawing.add(outline(:living, false, speck))
  drawing
}

test "a move can't sweep either of its links over a tiny line" {
  speck = each([(1030, 862), (1040, 873)], [(970, 862), (960, 873)])
  var drawing = ring_beside(speck)
  expect not drawing.move(0, Point { x: 1000, y: 820 })
  expect drawing.move(0, Point { x: 1000, y: 835 })
}

test "a ring can't let a tiny line out by drawing back from it" {
  var drawing = ring_beside([(1030, 878), (1040, 887)])
  expect not drawing.move(0, Point { x: 1000, y: 860 })
  expect drawing.move(0, Point { x: 1000, y: 845 })
}

test "a new node can't bend its link round a tiny line" {
  var drawing = ring_beside([(1090, 920), (1094, 924)])
  expect not drawing.insert(0, 0, Point { x: 1100, y: 900 })
  expect drawing.insert(0, 0, Point { x: 1082, y: 918 })
}
