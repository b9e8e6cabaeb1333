import ./slow_model { Path, has_crossing, is_inside }

test "every starter grows until it's full, inside its parcels and without a crossing" {
  set_time_limit(120s)
  starter = each(Starter.all)
  var garden = starter.garden(7)
  while not garden.is_full() {
    expect garden.age < 20_000
    garden.step()
  }

  outlines = garden.drawing.outlines()
  expect not has_crossing(outlines.map(it => Path { points: it.points, is_closed: it.is_closed }))
  expect outlines.map(it => it.is_closed) == starter.outlines().map(it => it.is_closed)

  // Each starter lists a parcel and then the line that's in it.
  for pair in outlines.chunks(2) {
    expect pair[1].points.size > 500
      and pair[1].points.all(point => is_inside(point, pair[0].points))
  }
}
