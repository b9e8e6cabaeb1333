import random
import test_tabs { BrowserTab, css, open_blank_tab, open_tab, wait }
import ./deeds { Deed, open_two_parcels, perform, summary }
import ./page_steps {
  color_at, grow_until_full, length_mm, open_small_parcel, status, tally, use_tool,
}

with test_tabs

test "a reload brings back the sheet with its layers, colors and frost, and waits for Grow" {
  set_time_limit(120s)
  tab = open_small_parcel()
  use_tool(tab, "Fix", [(30.0, 40.0)])
  tab.type("Fold width", "520")
  tab.click("Ember colors")
  grow_until_full(tab)
  picture = List.filled_by(12, i => color_at(tab, 22.0 + 3.0 * F64(i), 40.5))
  grown = tally(tab)

  wait(2s)
  tab.reload()
  expect tally(tab) == grown and status(tab) == "Press Grow to let it grow."
  expect tab.texts(css("#fold-width")) == ["3.9 mm"]
  expect List.filled_by(12, i => color_at(tab, 22.0 + 3.0 * F64(i), 40.5)) == picture
}

test "leaving in the middle of growth keeps what had grown" {
  tab = open_small_parcel()
  tab.click("Grow")
  wait(2s)
  grown = length_mm(tab)
  tab.reload()
  expect grown > 30.0 and length_mm(tab).is_near(grown, 3.0)
}

test "someone who only watched sees the opening again" {
  tab = open_tab("/")
  tab.click("Pause")
  wait(2s)
  tab.reload()
  expect status(tab) == "Growing wherever there's room." and tab.stored(:local, "sheet") is none
}

test "a tab that's left alone doesn't save over another's work" {
  first = open_small_parcel()
  wait(2s)
  second = open_tab("/")
  expect tally(second) == "20 mm in 1 line"
  use_tool(second, "Line", [(100.0, 100.0), (130.0, 100.0)])
  wait(2s)
  first.reload()
  expect tally(first) == "50 mm in 2 lines"
}

test "a sheet that's damaged, or whose lines cross, isn't opened" {
  set_time_limit(120s)
  tab = open_small_parcel()
  wait(2s)
  kept = tab.stored(:local, "sheet") else panic("nothing was saved")
  crossing = `{"look":{},"reach":600,"age":0,"layers":[],"strands":[{"outline":{"role":"living","is_closed":false,"xs":[0,90,90,0],"ys":[0,90,0,90]},"is_fixed":[false,false,false,false],"roomy_at":[0,0,0,0],"fed_until":[0,0,0,0]}]}`
  tab.store(:local, "sheet", crossing.replace("[0,90,0,90]", "[0,0,90,90]"))
  tab.reload()
  expect tally(tab) == "3 mm in 1 line"

  tab.store(
    :local,
    "sheet",
    each(crossing, kept[..kept.size / 2], kept.replace(`"xs":[`, `"xs":[1,`)),
  )
  tab.reload()
  expect status(tab) == "Growing wherever there's room." and length_mm(tab) > 300.0
}

test "if the browser has no room to keep the sheet, the page says so and carries on" {
  tab = open_small_parcel()
  tab.set_storage_full(true)
  wait(2s)
  expect tab.screen().contains("couldn't be saved") and tally(tab) == "20 mm in 1 line"
}

test "a save that failed is tried again on leaving" {
  tab = open_small_parcel()
  tab.set_storage_full(true)
  wait(2s)
  tab.set_storage_full(false)
  tab.reload()
  expect tally(tab) == "20 mm in 1 line"
}

// What the next visit would find, if this tab died now with no chance to save.
fn after_crash(tab: BrowserTab) -> BrowserTab {
  next = open_blank_tab(browser: "after the crash")
  if tab.stored(:local, "sheet") is some(kept) { next.store(:local, "sheet", kept) }
  next.visit("/")
  next
}

test "a crash in the middle of a long growth doesn't lose the drawing" {
  tab = open_small_parcel()
  tab.set_frame_rate(10)
  tab.type("Speed", "25")
  tab.click("Grow")
  wait(12s)
  expect status(tab) == "Growing wherever there's room."
  expect length_mm(after_crash(tab)) > 30.0
}

test "colors that are chosen for the opening are kept, even if they're then changed back" {
  set_time_limit(120s)
  choices: List<Text> = each(["Ember colors"], ["Ember colors", "Reef colors"])
  tab = open_tab("/")
  tab.click("Pause")
  for choice in choices {
    tab.click(choice)
    wait(2s)
  }

  paused_at = tally(tab)
  tab.reload()
  expect tab.attribute(choices[choices.size - 1], "aria-pressed") == "true"
  expect tally(tab) == paused_at
}

test "after any session, leaving loses nothing, and a crash only the last ten seconds of growth" {
  set_time_limit(120s)
  (seed, crashes) = (each(0..5), each(false, true))
  var rng = random.new(if crashes { seed + 100 } else { seed })
  tab = open_two_parcels()
  tab.set_frame_rate(4)
  tab.type("Speed", "25")
  if rng.chance(0.5) { tab.click("Grow") }
  for _ in 0..3 {
    // What the browser refused just before a crash can't have been kept.
    tab.set_storage_full(not crashes and rng.chance(0.5))
    perform(tab, Deed.all[rng.below(Deed.all.size)])
    wait(rng.below(3) * 1100ms)
  }

  tab.set_storage_full(false)
  (shown, length) = (summary(tab), length_mm(tab))
  if crashes { wait(11s) } else { tab.reload() }
  longest = length_mm(tab)
  next = if crashes { after_crash(tab) } else { tab }

  // A line can shorten a little as it settles.
  expect summary(next) == shown and length - 1.0 <= length_mm(next) <= longest + 1.0
}
