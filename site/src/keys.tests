import test_tabs { css, role, wait }
import ./page_steps { begin_drag, chosen_tool, is_bare, open_small_parcel, status, tally }

with test_tabs

test "each tool has its own key, which works even while a slider has the focus" {
  tab = open_small_parcel()
  tab.focus("Speed")
  for (key, label) in [
    ("b", "Box"), ("o", "Oval"), ("h", "Freehand"), ("l", "Line"), ("r", "Ring"),
    ("e", "Erase"), ("f", "Feed"), ("x", "Fix"), ("w", "Wash"),
  ] {
    tab.press(key)
    expect chosen_tool(tab) == [label]
  }
}

test "G grows and pauses, and Ctrl+Z and Ctrl+Shift+Z undo and redo" {
  tab = open_small_parcel()
  tab.press("g")
  wait(1s)
  tab.press("g")
  grown = tally(tab)
  expect status(tab) == "Press Grow to let it grow." and grown != "20 mm in 1 line"
  tab.press("ctrl+z")
  expect tally(tab) == "20 mm in 1 line"
  tab.press("ctrl+shift+z")
  expect tally(tab) == grown
}

test "a drag keeps the tool that it began with, and Undo drops it" {
  tab = open_small_parcel()
  begin_drag(tab, [(100.0, 100.0), (130.0, 100.0)])
  tab.press("x")
  tab.pointer_up()
  expect tally(tab) == "50 mm in 2 lines" and is_bare(tab, 115.0, 100.9)

  tab.press("l")
  begin_drag(tab, [(100.0, 150.0), (140.0, 150.0)])
  tab.press("ctrl+z")
  tab.pointer_up()
  expect tally(tab) == "20 mm in 1 line"
}

test "the help opens from its button or its key, and keeps the other keys to itself" {
  tab = open_small_parcel()
  tab.click("Help")
  tab.press("g")
  expect tab.has_text(role(:dialog), "Grow or pause")
  expect tab.texts(css(".help li strong")) == ["Open", "Save sheet"]
  tab.click("Close")
  expect tab.count(role(:dialog)) == 0 and status(tab) == "Press Grow to let it grow."
  tab.press("?")
  expect tab.count(role(:dialog)) == 1
}
