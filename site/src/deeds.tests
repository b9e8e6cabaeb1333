// Each kind of thing that someone can do to a sheet, for the tests of rules that hold of them all.
import json
import test_tabs { BrowserTab, css, wait }
import ./keepsake { Keepsake }
import ./page_steps { open_small_parcel, use_tool }

pub type Deed =
  | draw_wall
  | draw_line
  | erase
  | feed
  | fix
  | narrow_folds
  | widen_folds
  | hold_grow_key
  | start_blank
  | pick_starter
  | pick_colors
  | pick_layers
  | switch_walls

// The small parcel, and an empty one beside it, so that whatever's drawn soon stops growing.
pub fn open_two_parcels() -> BrowserTab {
  tab = open_small_parcel()
  use_tool(tab, "Box", [(100.0, 20.0), (125.0, 45.0)])
  tab.set_frame_rate(10)
  tab
}

pub fn perform(tab: BrowserTab, deed: Deed) {
  match deed {
    :draw_wall => use_tool(tab, "Oval", [(20.0, 100.0), (50.0, 120.0)])
    :draw_line => use_tool(tab, "Ring", [(112.0, 32.0)])
    :erase => use_tool(tab, "Erase", [(40.0, 40.0)])
    :feed => use_tool(tab, "Feed", [(25.0, 40.0), (35.0, 40.0), (45.0, 40.0)])
    :fix => use_tool(tab, "Fix", [(25.0, 40.0), (30.0, 40.0), (35.0, 40.0)])
    :narrow_folds => for width in ["600", "560", "520"] { tab.type("Fold width", width) }
    :widen_folds => for width in ["800", "1000"] { tab.type("Fold width", width) }
    :hold_grow_key => hold(tab, "g")
    :start_blank => tab.click("Blank sheet")
    :pick_starter => tab.click("Coral")
    :pick_colors => tab.click("Ember colors")
    :pick_layers => tab.click("Off")
    :switch_walls => tab.click("Show walls")
  }
}

fn hold(tab: BrowserTab, key: Str) {
  tab.key_down(key)
  for _ in 0..4 {
    wait(300ms)
    tab.key_repeat(key)
  }

  tab.key_up(key)
}

// Pauses any growth, and waits for the sheet to be kept.
pub fn come_to_rest(tab: BrowserTab) -> Keepsake {
  if tab.is_visible("Pause") { tab.click("Pause") }
  wait(1500ms)
  json.try_decode<Keepsake>(tab.stored(:local, "sheet") else "") else panic("no sheet was kept")
}

// All that the page says about its sheet and its look, apart from what growth changes.
pub fn summary(tab: BrowserTab) -> List<Text> {
  tab.texts(css("#line-count, #fold-width, .choices [aria-pressed=true]"))
    + [tab.name_of(css(".swatches [aria-pressed=true]")), "{tab.is_checked("Show walls")}"]
}
