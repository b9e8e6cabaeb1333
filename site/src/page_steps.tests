// Steps and questions that the page tests share. Places are in millimeters on the sheet.
import test_tabs { BrowserTab, TestColor, becomes_true, css, open_blank_tab, wait }
import ./slow_model { Path, paths_in_svg }

// Coming back to a blank sheet is much quicker than growing the opening and then clearing it.
pub fn open_blank_sheet() -> BrowserTab {
  tab = open_blank_tab()
  tab.store(:local, "sheet", `{"look":{},"reach":640,"age":0,"strands":[],"layers":[]}`)
  tab.visit("/")
  tab
}

pub fn pixels(tab: BrowserTab, mm: F64) -> F64 {
  mm * tab.bounding_box(css("#sheet")).width / 200.0
}

pub fn point_at(tab: BrowserTab, x: F64, y: F64) {
  tab.point_at(css("#sheet"), pixels(tab, x), pixels(tab, y))
}

// Presses at the first place and passes through the rest, but doesn't let go.
pub fn begin_drag(tab: BrowserTab, path: [(F64, F64)]) {
  for i, (x, y) in path {
    point_at(tab, x, y)
    if i == 0 { tab.pointer_down() }
  }
}

pub fn use_tool(tab: BrowserTab, tool: Str, path: [(F64, F64)]) {
  tab.click(tool)
  begin_drag(tab, path)
  tab.pointer_up()
}

// A box from 20 to 60 mm each way, with a line of 20 mm across its middle.
pub fn open_small_parcel() -> BrowserTab {
  tab = open_blank_sheet()
  use_tool(tab, "Box", [(20.0, 20.0), (60.0, 60.0)])
  use_tool(tab, "Line", [(30.0, 40.0), (50.0, 40.0)])
  tab
}

pub fn grow_until_full(tab: BrowserTab) {
  tab.set_frame_rate(10)
  tab.click("Grow")
  expect becomes_true(2m, () => status(tab).starts_with("Fully grown. "))
}

// Chooses a file with Open, and waits for it to be read.
pub fn open_file(tab: BrowserTab, name: Str, contents: [u8]) {
  tab.add_file(name, "", contents)
  tab.type(css("input[type=file]"), name)
  wait(100ms)
}

// Presses one of the buttons that save a file.
pub fn saved(tab: BrowserTab, button: Str) -> List<u8> {
  count = tab.downloads().size
  tab.click(button)

  // The browser makes a PNG in real time. One long wait would skip the page's clock ahead in a few
  // jumps, and on a busy machine be over too soon.
  for _ in 0..300 {
    if tab.downloads().size > count { break }
    wait(100ms)
  }

  expect tab.downloads().size > count
  tab.downloads()[count].body
}

pub fn saved_paths(tab: BrowserTab) -> List<Path> {
  paths_in_svg(saved(tab, "Plotter SVG").utf8_lossy())
}

pub fn status(tab: BrowserTab) -> Text { tab.texts(css("#status")).join("") }
pub fn tally(tab: BrowserTab) -> Text { tab.texts(css(".tally > *")).join(" ") }

// The color that's painted at a place, once the canvas has caught up.
pub fn color_at(tab: BrowserTab, x: F64, y: F64) -> TestColor {
  wait(200ms)
  tab.color_at(css("#sheet canvas"), pixels(tab, x), pixels(tab, y))
}

pub fn is_bare(tab: BrowserTab, x: F64, y: F64) -> Bool {
  color_at(tab, x, y) == color_at(tab, 199.0, 199.0)
}

pub fn length_mm(tab: BrowserTab) -> F64 {
  (number, unit) = tab.texts(css("#length"))[0].cut(' ')
  (number.to_float() else panic("the length is a number")) * if unit == "m" { 1000.0 } else { 1.0 }
}

pub fn chosen_tool(tab: BrowserTab) -> List<Text> { tab.texts(css(".toolbox [aria-pressed=true]")) }
