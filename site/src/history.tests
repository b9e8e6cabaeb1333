import ./garden { Garden }

// The sheets are told apart by their fold widths.
fn sheet(reach: Int) -> Snapshot {
  Snapshot { artwork: Artwork { garden: Garden(1, reach) }, look: Look {} }
}

// How often Undo works after two steps.
fn count_after(first: Step, second: Step) -> Int {
  var history = History(), count = 0
  for step in [first, second] { history.begin(step, sheet(400).artwork, Look {}) }
  while history.undo(sheet(400)) is not none { count += 1 }
  count
}

test "which steps join the one before" {
  start = Clock.monotonic()
  (first, second, count) = each(
    (Step.fold_width(start), Step.fold_width(start + 1s), 1),
    (Step.fold_width(start), Step.fold_width(start + 1001ms), 2),
    (Step.blank_sheet(Look {}), Step.starter, 1),
    (Step.blank_sheet(Look { ink: :pen }), Step.starter, 2),
    (Step.other_tab, Step.other_tab, 1),
    (Step.starter, Step.starter, 2),
    (Step.sheet_file, Step.sheet_file, 2),
    (Step.by_hand, Step.by_hand, 2),
  )

  expect count_after(first, second) == count
}

test "no step joins one that has been redone" {
  var history = History()
  history.begin(:other_tab, sheet(400).artwork, Look {})
  expect history.undo(sheet(500))?.artwork.garden.reach == 400
  expect history.redo(sheet(400))?.artwork.garden.reach == 500
  history.begin(:other_tab, sheet(500).artwork, Look {})
  expect history.undo(sheet(600))?.artwork.garden.reach == 500
}
