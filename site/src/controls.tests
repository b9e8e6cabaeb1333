import test_tabs { TestColor, css, wait }
import ./page_steps {
  color_at, grow_until_full, is_bare, length_mm, open_small_parcel, status, tally,
}

with test_tabs

test "a starter brings its own lines, colors and fold width, and Undo brings back the sheet" {
  tab = open_small_parcel()
  tab.click("Tiles")
  expect tally(tab).ends_with("in 9 lines") and status(tab) == "Growing wherever there's room."
  expect tab.texts(css("#fold-width")) == ["3.3 mm"]
  expect color_at(tab, 2.0, 2.0) == TestColor { r: 0x12, g: 0x3c, b: 0x78, a: 255 }
  tab.click("Undo")
  expect tally(tab) == "20 mm in 1 line" and tab.texts(css("#fold-width")) == ["4.8 mm"]
}

test "folds end up about as wide as the slider says, and narrowing them makes room in a full parcel" {
  tab = open_small_parcel()
  tab.type("Fold width", "800")
  expect tab.texts(css("#fold-width")) == ["6.0 mm"]
  grow_until_full(tab)

  // Half a fold along each wall belongs to the wall, and the line's lanes share out the rest.
  expect length_mm(tab).is_near(34.0 * 34.0 / 6.0, 30.0)
  tab.type("Fold width", "400")
  expect status(tab) == "Growing wherever there's room."
  wait(30s)
  expect length_mm(tab).is_near(37.0 * 37.0 / 3.0, 50.0)
}

test "a higher speed grows more in the same time" {
  var lengths = List<F64>()
  for speed in ["50", "200"] {
    tab = open_small_parcel()
    tab.type("Speed", speed)
    expect tab.texts(css("#speed")) == ["{speed}%"]
    tab.click("Grow")
    wait(2s)
    lengths.push(length_mm(tab))
    tab.close()
  }

  expect lengths[1] > 2.0 * lengths[0]
}

test "colors and hidden walls show at once on a sheet that's paused" {
  tab = open_small_parcel()
  tab.click("Pen colors")
  expect color_at(tab, 100.0, 100.0) == TestColor { r: 255, g: 255, b: 255, a: 255 }
  expect color_at(tab, 40.0, 40.0).r < 60 and not is_bare(tab, 20.0, 30.0)
  tab.click("Show walls")
  expect is_bare(tab, 20.0, 30.0) and not is_bare(tab, 40.0, 40.0)
}
