import test_tabs { css, open_tab, wait }

with test_tabs

test "the page opens on a stroke that's growing, and Pause holds it" {
  tab = open_tab("/")
  expect tab.texts(css("#length")) == ["30 mm"] and tab.texts(css("#line-count")) == ["in 1 line"]
  wait(1s)
  tab.click("Pause")
  grown = tab.texts(css("#length"))
  expect grown != ["30 mm"]
  wait(1s)
  expect tab.texts(css("#length")) == grown
  expect tab.texts(css("#status")) == ["Press Grow to let it grow."]
  tab.click("Grow")
  wait(1s)
  expect tab.texts(css("#length")) != grown
}
