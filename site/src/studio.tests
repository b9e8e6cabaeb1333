import test_tabs { BrowserTab, css, wait }
import ./deeds { Deed, come_to_rest, open_two_parcels, perform }
import ./keepsake { Keepsake }
import ./page_steps { grow_until_full, open_small_parcel, tally }

with test_tabs

test "Undo brings back a finished picture that a new fold width has reshaped" {
  tab = open_small_parcel()
  grow_until_full(tab)
  finished = tally(tab)
  tab.type("Fold width", "400")
  wait(3s)
  expect tally(tab) != finished
  tab.click("Undo")
  expect tally(tab) == finished and tab.texts(css("#fold-width")) == ["4.8 mm"]
}

test "holding G down is one press, and doesn't use up the steps of Undo" {
  tab = open_small_parcel()
  tab.key_down("g")
  for _ in 0..4 { tab.key_repeat("g") }
  tab.key_up("g")
  tab.click("Undo")
  tab.click("Undo")
  expect tally(tab) == "0 mm in 0 lines"
}

// The colors and the like are no part of Undo.
fn has_sheet(tab: BrowserTab, sheet: Keepsake) -> Bool {
  Keepsake { ..come_to_rest(tab), look: sheet.look } == sheet
}

test "whatever changes a sheet at rest, one Undo takes back just that, and Redo repeats it" {
  set_time_limit(120s)
  deed = each(Deed.all)
  tab = open_two_parcels()

  // A full sheet regrows by itself, so it has the most to lose. But G does nothing there.
  if deed != :hold_grow_key { grow_until_full(tab) }
  before = come_to_rest(tab)
  perform(tab, deed)
  wait(500ms)
  after = come_to_rest(tab)
  if has_sheet(tab, before) { return }

  tab.click("Undo")
  expect has_sheet(tab, before)
  tab.click("Redo")
  expect has_sheet(tab, after)
}
