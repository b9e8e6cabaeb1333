import test_tabs { BrowserTab, css, wait }
import ./deeds { Deed, come_to_rest, open_two_parcels, perform, summary }
import ./keepsake { Keepsake }
import ./page_steps { grow_until_full, open_blank_sheet, open_small_parcel, tally, use_tool }

with test_tabs

test "Undo brings back a finished picture that a new fold width has reshaped" {
  tab = open_small_parcel()
  grow_until_full(tab)
  finished = tally(tab)
  tab.type("Fold width", "400")
  wait(3s)
  expect tally(tab) != finished
  tab.click("Undo")
  expect tally(tab) == finished and tab.texts(css("#fold-width")) == ["4.8 mm"]
}

test "holding G down is one press, and doesn't use up the steps of Undo" {
  tab = open_small_parcel()
  tab.key_down("g")
  for _ in 0..4 { tab.key_repeat("g") }
  tab.key_up("g")
  tab.click("Undo")
  tab.click("Undo")
  expect tally(tab) == "0 mm in 0 lines"
}

// What Undo does to the look has its own tests.
fn has_sheet(tab: BrowserTab, sheet: Keepsake) -> Bool {
  Keepsake { ..come_to_rest(tab), look: sheet.look } == sheet
}

test "whatever changes a sheet at rest, one Undo takes back just that, and Redo repeats it" {
  set_time_limit(120s)
  deed = each(Deed.all)
  tab = open_two_parcels()

  // A full sheet regrows by itself, so it has the most to lose. But G does nothing there.
  if deed != :hold_grow_key { grow_until_full(tab) }
  before = come_to_rest(tab)
  perform(tab, deed)
  wait(500ms)
  after = come_to_rest(tab)
  if has_sheet(tab, before) { return }

  tab.click("Undo")
  expect has_sheet(tab, before)
  tab.click("Redo")
  expect has_sheet(tab, after)
}

// The Earlier outlines choice, the colors, and whether walls are shown.
fn look_of(tab: BrowserTab) -> Text { summary(tab)[2..].join(", ") }

test "undoing a starter brings back the colors, and Redo those that it was left in" {
  tab = open_small_parcel()
  for choice in ["Pen colors", "Off", "Heart", "Lettuce colors", "Undo"] { tab.click(choice) }
  expect tally(tab) == "20 mm in 1 line" and look_of(tab) == "Off, Pen colors, true"
  tab.click("Redo")
  expect tab.texts(css("#fold-width")) == ["3.9 mm"]
  expect look_of(tab) == "Terraces, Lettuce colors, true"
  tab.click("Undo")
  wait(2s)
  tab.reload()
  expect tally(tab) == "20 mm in 1 line" and look_of(tab) == "Off, Pen colors, true"
}

test "undoing a line leaves the colors that were chosen after it" {
  tab = open_small_parcel()
  tab.click("Ember colors")
  tab.click("Undo")
  expect tally(tab) == "0 mm in 0 lines" and look_of(tab) == "Relief, Ember colors, true"
}

test "one Undo after Blank sheet and a starter brings back the drawing, in its own colors" {
  tab = open_small_parcel()
  for choice in ["Pen colors", "Blank sheet", "Heart", "Undo"] { tab.click(choice) }
  expect tally(tab) == "20 mm in 1 line" and look_of(tab) == "Relief, Pen colors, true"
}

test "colors that were chosen for a blank sheet come back from a starter too" {
  has_drawn = each(false, true)
  tab = if has_drawn { open_small_parcel() } else { open_blank_sheet() }
  for choice in ["Blank sheet", "Pen colors", "Heart", "Undo"] { tab.click(choice) }
  expect tally(tab) == "0 mm in 0 lines" and look_of(tab) == "Relief, Pen colors, true"
}

// `look` has the Earlier outlines choice and the colors. This also switches the walls.
fn restyle(tab: BrowserTab, look: Str) {
  for choice in look.split_text(", ") { tab.click(choice) }
  tab.click("Show walls")
}

test "Undo and Redo put back just the look that a step replaced, as it was last seen" {
  set_time_limit(120s)
  deed = each(Deed.all)
  (first, second, third) = ("Off, Pen colors", "Relief, Cortex colors", "Terraces, Lettuce colors")
  tab = open_two_parcels()
  tab.set_frame_rate(4)
  restyle(tab, first)
  perform(tab, deed)
  if deed == :switch_walls { tab.click("Show walls") }
  restyle(tab, second)

  is_starter = deed == :pick_starter
  tab.click("Undo")
  expect look_of(tab) == "{if is_starter { first } else { second }}, true"
  restyle(tab, third)
  tab.click("Redo")
  expect look_of(tab) == "{if is_starter { second } else { third }}, false"

  // The step before that one drew a shape.
  for _ in 0..2 {
    tab.click("Undo")
    expect look_of(tab) == "{third}, false"
  }
}

test "Undo goes back just 30 steps, and Redo brings them all back" {
  set_time_limit(120s)
  tab = open_blank_sheet()
  tab.set_frame_rate(4)
  for i in 0..32 { use_tool(tab, "Line", [(100.0, 10.0 + 5.0 * F64(i))]) }
  expect tally(tab) == "256 mm in 32 lines"
  for (button, left) in [("Undo", "16 mm in 2 lines"), ("Redo", "256 mm in 32 lines")] {
    for _ in 0..30 {
      expect tab.is_enabled(button)
      tab.click(button)
    }

    expect tab.is_disabled(button) and tally(tab) == left
  }
}

test "changes of the fold width are one step for Undo, until the slider rests for a second" {
  tab = open_small_parcel()
  tab.type("Fold width", "800")
  wait(500ms)
  tab.type("Fold width", "880")
  wait(2s)
  tab.type("Fold width", "1000")
  expect tab.texts(css("#fold-width")) == ["7.5 mm"]
  for width in ["6.6 mm", "4.8 mm"] {
    tab.click("Undo")
    expect tab.texts(css("#fold-width")) == [width] and tally(tab) == "20 mm in 1 line"
  }
}
