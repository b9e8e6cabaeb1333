test "a loop encloses its inside and not its notch, whichever way it runs, and a stroke nothing" {
  notched = [(10, 10), (30, 30), (50, 10), (50, 50), (10, 50)].map(((x, y)) => Point { x, y })
  ring = Outline.ring(each(notched, notched.reversed()))
  expect [(15, 20), (45, 20), (20, 30), (30, 40)].all(((x, y)) => ring.encloses(Point { x, y }))
  expect not [(30, 20), (0, 10), (0, 30), (0, 50), (60, 30)].any(((x, y)) => ring.encloses(Point {
    x,
    y,
  }))

  expect not Outline.stroke(notched).encloses(Point { x: 30, y: 40 })
}
