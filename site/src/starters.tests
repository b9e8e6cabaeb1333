import ./garden_steps { grow_until_full, paths_of }
import ./slow_model { has_crossing, is_inside }

table usual_meters(starter: Starter) -> F64 {
  :stroke  => 5.8
  :coral   => 4.3
  :brain   => 5.0
  :lettuce => 4.4
  :heart   => 4.2
  :tiles   => 6.7
}

test "every starter grows to its usual length, inside its parcels and without a crossing" {
  set_time_limit(120s)
  starter = each(Starter.all)
  var garden = starter.garden(7)
  grow_until_full(edit garden)

  outlines = garden.drawing.outlines()
  expect not has_crossing(paths_of(garden))
  expect outlines.map(it => it.is_closed) == starter.outlines().map(it => it.is_closed)
  meters = outlines.sum(it => if it.role == :living { it.length() / 100_000.0 } else { 0.0 })
  expect meters.is_near(usual_meters(starter), 0.05 * usual_meters(starter))

  // Each starter lists a parcel and then the line that's in it.
  for pair in outlines.chunks(2) {
    expect pair[1].points.size > 500
      and pair[1].points.all(point => is_inside(point, pair[0].points))
  }
}
