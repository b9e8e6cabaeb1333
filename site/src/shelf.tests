import random
import test_tabs { BrowserTab, open_tab, wait }
import ./deeds { Deed, come_to_rest, open_two_parcels, perform, summary }
import ./page_steps { open_small_parcel, tally, use_tool }

with test_tabs

test "choosing colors in an old tab doesn't wipe out what was drawn in a newer one" {
  first = open_small_parcel()
  wait(2s)
  is_hidden = each(false, true)
  if is_hidden { first.hide() }
  second = open_tab("/")
  use_tool(second, "Line", [(100.0, 100.0), (130.0, 100.0)])
  second.close()
  wait(1s)
  if is_hidden { first.show() }
  first.click("Ember colors")
  first.reload()
  expect tally(first) == "50 mm in 2 lines"
}

fn shown(tab: BrowserTab) -> List<Text> { summary(tab) + [tally(tab)] }

fn open_two_tabs() -> List<BrowserTab> {
  first = open_two_parcels()
  _ = come_to_rest(first)
  second = open_tab("/")
  second.set_frame_rate(10)
  expect second.is_disabled("Undo")
  [first, second]
}

test "whatever is done in one tab, the other carries on from there" {
  set_time_limit(120s)
  var rng = random.new(each(0..4))
  tabs = open_two_tabs()
  for _ in 0..5 {
    tab = tabs[rng.below(2)]
    perform(tab, Deed.all[rng.below(Deed.all.size)])
    if tab.is_visible("Pause") { tab.click("Pause") }
    made = shown(tab)
    _ = come_to_rest(tab)
    expect shown(tabs[0]) == made and shown(tabs[1]) == made
  }
}

test "if two tabs draw at once they come to agree, and Undo has the drawing that gave way" {
  tabs = open_two_tabs()
  use_tool(tabs[0], "Line", [(100.0, 100.0), (130.0, 100.0)])
  wait(each(0ms, 500ms))
  use_tool(tabs[1], "Line", [(100.0, 150.0), (140.0, 150.0)])
  wait(3s)
  expect shown(tabs[0]) == shown(tabs[1])
  for i, own in ["50 mm in 2 lines", "60 mm in 2 lines"] {
    if tally(tabs[i]) != own { tabs[i].click("Undo") }
    expect tally(tabs[i]) == own
  }
}

test "however much is done in another tab, one Undo brings back this tab's own sheet" {
  tabs = open_two_tabs()
  for deed in [Deed.start_blank, Deed.draw_wall, Deed.draw_line] {
    perform(tabs[1], deed)
    _ = come_to_rest(tabs[1])
  }

  expect tally(tabs[0]) == "19 mm in 1 line"
  tabs[0].click("Undo")
  expect tally(tabs[0]) == "20 mm in 1 line"
}

test "undoing another tab's sheet brings back this tab's own colors, layers and walls" {
  tabs = open_two_tabs()
  own = shown(tabs[0])
  for deed in [Deed.pick_colors, Deed.pick_layers, Deed.switch_walls] {
    perform(tabs[1], deed)
    _ = come_to_rest(tabs[1])
  }

  theirs = shown(tabs[1])
  expect shown(tabs[0]) == theirs
  tabs[0].click("Undo")
  expect shown(tabs[0]) == own
  tabs[0].click("Redo")
  expect shown(tabs[0]) == theirs
}
