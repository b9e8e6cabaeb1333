import test_server { TestRequest, TestResponse, text_response }
import test_tabs { BrowserTab, css, wait }
import ./deeds { come_to_rest, summary }
import ./keepsake { Keepsake }
import ./page_steps {
  begin_drag, grow_until_full, length_mm, open_blank_sheet, open_file, open_small_parcel, saved,
  status, tally, use_tool,
}

import ./sheet_file
import ./svg_samples { described, full_page, mixed_bag, page }

with test_tabs

test "Save sheet works with only a wall, and not when the sheet is blank" {
  tab = open_blank_sheet()
  expect tab.is_disabled("Save sheet")
  use_tool(tab, "Box", [(20.0, 20.0), (60.0, 60.0)])
  (kept, file) = (come_to_rest(tab), saved(tab, "Save sheet"))
  tab.click("Heart")
  open_file(tab, "box.json", file)
  expect come_to_rest(tab) == kept
}

test "a saved sheet opens as it was, with its look, and its fixed part stays still" {
  set_time_limit(120s)
  tab = open_blank_sheet()
  tab.set_frame_rate(10)
  tab.click("Heart")
  wait(3s)
  tab.click("Pause")
  use_tool(tab, "Fix", [(88.0, 105.0)])
  for choice in ["Cyanotype colors", "Show walls"] { tab.click(choice) }
  (plot, print, file) =
    (saved(tab, "Plotter SVG"), saved(tab, "Print PNG"), saved(tab, "Save sheet"))
  (kept, length) = (come_to_rest(tab), length_mm(tab))
  for choice in ["Blank sheet", "Pen colors", "Show walls"] { tab.click(choice) }
  tab.reload()

  open_file(tab, "heart.json", file)
  opened: List<Text> = ["in 1 line", "3.9 mm", "Terraces", "Cyanotype colors", "false"]
  expect status(tab) == "Press Grow to let it grow." and summary(tab) == opened
  expect saved(tab, "Plotter SVG") == plot and saved(tab, "Print PNG") == print
  expect come_to_rest(tab) == kept
  tab.click("Undo")
  expect summary(tab) == ["in 0 lines", "3.9 mm", "Terraces", "Pen colors", "true"]
  tab.click("Redo")
  expect summary(tab) == opened

  tab.click("Grow")
  wait(2s)
  frozen = fixed_places(kept)
  expect frozen.size > 5 and fixed_places(come_to_rest(tab)) == frozen
  expect length_mm(tab) > length + 20.0
}

// The page saved this when it had stopped a straight line in an empty box as fully grown.
const stuck_sheet: [u8] = embed "samples/stuck-sheet.json"

test "a sheet that was saved with its line wedged between two walls grows on" {
  tab = open_blank_sheet()
  open_file(tab, "stuck.json", stuck_sheet)
  expect tally(tab) == "15 mm in 1 line"
  grow_until_full(tab)
  expect length_mm(tab) > 200.0
}

fn fixed_places(sheet: Keepsake) -> List<(Int, Int)> {
  line = sheet.strands[1]
  var places = List<(Int, Int)>()
  for i, is_fixed in line.is_fixed {
    if is_fixed { places.push((line.outline.xs[i], line.outline.ys[i])) }
  }

  places
}

test "opening a file drops the shape that was being drawn, and pauses growth" {
  tab = open_small_parcel()
  file = saved(tab, "Save sheet")
  tab.click("Grow")
  tab.click("Line")
  begin_drag(tab, [(100.0, 100.0), (130.0, 100.0)])
  open_file(tab, "parcel.json", file)
  tab.pointer_up()
  expect tally(tab) == "20 mm in 1 line" and status(tab) == "Press Grow to let it grow."
}

// The newest notice, once a file has been opened.
fn notice_for(tab: BrowserTab, name: Str, contents: [u8]) -> Text {
  open_file(tab, name, contents)
  tab.texts(css(".toast")).first_where(text => text.starts_with(name)) else ""
}

test "each bad file is refused with its reason, and Redo still works afterward" {
  set_time_limit(120s)
  tab = open_small_parcel()
  use_tool(tab, "Line", [(35.0, 30.0), (45.0, 30.0)])
  var crossed = come_to_rest(tab)
  crossed.strands[2].outline.ys = List.filled_by(11, i => 3550 + 100 * i)
  for _ in 0..2 { tab.click("Undo") }
  before = come_to_rest(tab)

  file = sheet_file.write(crossed).into_bytes()
  cases: List<(Text, List<u8>, Text)> = [
    ("empty.svg", [], "It's empty."),
    ("photo.png", [0x89, 'P', 'N', 'G', 13, 10, 26, 10], "It's neither an SVG nor a sheet file."),
    ("cut.svg", full_page(mixed_bag).bytes[..150], "It's an SVG, but it's damaged or cut short."),
    (
      "words.svg",
      full_page("<text>Hi</text>").into_bytes(),
      "It has no outline that can be taken. Left out: 1 unread. Text isn't read, so convert it",
    ),
    (
      "long.svg",
      full_page("<path d='M9 9h20001'/>").into_bytes(),
      "Its outlines come to over 20 m.",
    ),
    ("huge.svg", full_page(" ".repeat(10 << 20)).into_bytes(), "It's over 10 MB."),
    ("half.json", file[..file.size / 2], "It's a sheet file, but it's damaged."),
    ("crossed.json", file, "It's a damaged sheet file, whose lines cross, touch or are broken."),
  ]
  for (name, contents, reason) in cases {
    expect notice_for(tab, name, contents).starts_with("{name} wasn't opened. {reason}")
    expect come_to_rest(tab) == before
  }

  tab.click("Redo")
  expect tally(tab) == "20 mm in 1 line"
}

fn contents(sheet: Keepsake) -> List<Text> {
  (sheet.artwork(1) else panic("it opens")).garden.drawing.outlines().map(described)
}

fn message(tab: BrowserTab) -> Text { tab.texts(css("#report p")).join(" ") }

test "an SVG that's chosen or dropped replaces the sheet as one step, and leaves the look" {
  tab = open_small_parcel()
  tab.type("Fold width", "800")
  tab.click("Ember colors")
  before = come_to_rest(tab)
  file = page(`viewBox="0 0 100 50"`, `<rect x="10" y="10" width="40" height="20"/>`)
  if each(true, false) {
    open_file(tab, "box.svg", file.bytes)
  } else {
    tab.add_file("box.svg", "image/svg+xml", file.bytes)
    tab.drop_files(css("h1"), ["box.svg"])
    wait(100ms)
  }

  expect status(tab) == "Press Grow to let it grow."
  opened = come_to_rest(tab)
  expect contents(opened) == ["wall 10 55 190 145", "line 96 100 104 100"]
  expect opened.reach == 800 and opened.look == before.look
  tab.click("Undo")
  expect come_to_rest(tab) == before
  tab.click("Redo")
  expect come_to_rest(tab) == opened
  tab.reload()
  expect tally(tab) == "8 mm in 1 line" and come_to_rest(tab) == opened
}

test "what was opened grows, and can be erased, as if it had been drawn" {
  tab = open_blank_sheet()
  open_file(tab, "oval.svg", full_page(`<ellipse cx="50" cy="50" rx="20" ry="12"/>`).bytes)
  grow_until_full(tab)
  expect length_mm(tab) > 60.0
  use_tool(tab, "Erase", [(30.0, 50.0)])
  expect come_to_rest(tab).strands.map(strand => strand.outline.role) == [:living]
}

test "the message stays until it's dismissed or something else is opened" {
  tab = open_small_parcel()
  sheet = saved(tab, "Save sheet")
  open_file(tab, "mixed.svg", full_page(mixed_bag).bytes)
  wait(1m)
  open_file(tab, "empty.svg", [])
  expect message(tab)
    == "1 outline taken. Left out: 2 touching, 1 too small, 1 off the sheet, 1 unread. "
      + "Shapes that overlap or touch need to be merged or moved apart first. "
      + "Text isn't read, so convert it to paths first."

  two_lines = full_page(`<path d="M9 9h9M9 19h9"/>`)
  open_file(tab, "two.svg", two_lines.bytes)
  expect message(tab) == "2 outlines taken. None left out."
  open_file(tab, "sheet.json", sheet)
  expect message(tab) == ""
  open_file(tab, "two.svg", two_lines.bytes)
  tab.click(css("#report button"))
  expect message(tab) == ""
  tab.press("g")
  expect status(tab) == "Growing wherever there's room."
}

test "the message says what to do about shapes that touch, and only if some do" {
  tab = open_blank_sheet()
  advice = "Shapes that overlap or touch need to be merged or moved apart first."
  open_file(tab, "a.svg", full_page(square + `<rect x="60" y="60" width="60" height="60"/>`).bytes)
  expect message(tab) == "1 outline taken. Left out: 1 touching. {advice}"
  open_file(tab, "b.svg", full_page(square + `<rect x="100" y="60" width="60" height="60"/>`).bytes)
  expect message(tab) == "2 outlines taken. None left out."

  bow_tie = full_page(`<polygon points="130,20 180,70 180,20 130,70"/>`)
  expect notice_for(tab, "tie.svg", bow_tie.bytes).contains("Left out: 1 touching. {advice}")
}

// What's on a blank sheet once an SVG has been opened, and what the page says of it.
fn result_of(file: Str) -> (List<Text>, Text) {
  tab = open_blank_sheet()
  open_file(tab, "shapes.svg", file.bytes)
  (contents(come_to_rest(tab)), message(tab))
}

const square = `<rect x="20" y="20" width="60" height="60"/>`
const one_taken = "1 outline taken. None left out."
const two_taken = "2 outlines taken. None left out."

test "an SVG opens if all its tags have a prefix" {
  (shapes, said) = result_of(
    `<ns0:svg xmlns:ns0="http://www.w3.org/2000/svg" width="200mm" height="200mm" `
      + `viewBox="0 0 200 200"><ns0:circle cx="100" cy="100" r="50" /></ns0:svg>`
  )

  expect shapes == ["wall 50 50 150 150", "line 96 100 104 100"] and said == one_taken
}

test "a shape with a prefix is taken only if that stands for SVG's namespace" {
  (namespace, expected) = each(("http://www.w3.org/2000/svg", two_taken), ("urn:other", one_taken))
  circle = "<s:circle xmlns:s='{namespace}' cx='140' cy='140' r='30'/>"
  (shapes, said) = result_of(full_page(square + circle))
  expect said == expected and shapes.has("wall 110 110 170 170") == (said == two_taken)
}

fn styled_page(css: Str) -> Text {
  full_page("<style>{css}</style>{square}<circle cx='140' cy='140' r='30'/>")
}

test "a style leaves alone a shape that it doesn't match, however its > is written" {
  css = each(
    "#guides &gt; circle \{ display: none }",
    "#guides &#62; circle \{ display: none }",
    "#guides &#x3e; circle \{ display: none }",
    "#guides &gt; * \{ display: none }",
    "#guides &gt; circle \{ transform: translate(20px, 0) }",
  )

  (shapes, said) = result_of(styled_page(css))
  expect said == two_taken and shapes[..2] == ["wall 20 20 80 80", "wall 110 110 170 170"]
}

test "a style hides a shape that it does match" {
  (shapes, said) = result_of(styled_page("circle \{ display: none }"))
  expect said == one_taken and shapes == ["wall 20 20 80 80", "line 46 50 54 50"]
}

test "a style that's only for print hides a shape too" {
  style = `<style media="print">circle { display: none }</style>`
  (shapes, said) = result_of(full_page("{style}{square}<circle cx='140' cy='140' r='30'/>"))
  expect said == one_taken and shapes == ["wall 20 20 80 80", "line 46 50 54 50"]
}

test "the translate property doesn't move a shape" {
  circle = `<circle cx="140" cy="140" r="30" style="translate: -80px 0"/>`
  (shapes, said) = result_of(full_page(square + circle))
  expect said == two_taken and shapes[..2] == ["wall 20 20 80 80", "wall 110 110 170 170"]
}

test "a shape that's sized only by a style is neither taken nor counted" {
  (shapes, said) = result_of(full_page(square + `<circle cx="140" cy="140" style="r: 30px"/>`))
  expect said == one_taken and shapes == ["wall 20 20 80 80", "line 46 50 54 50"]
}

test "a shape that's far beside a large page is taken, and shrinks the rest" {
  (shapes, said) = result_of(
    page(
      `width="210mm" height="297mm" viewBox="0 0 210 297"`,
      `<circle cx="105" cy="150" r="50"/><circle cx="905" cy="150" r="50"/>`,
    )
  )

  expect said == two_taken and shapes[..2] == ["wall 10 90 30 110", "wall 170 90 190 110"]
}

type Listener { paths: List<Text> = [] }

Listener is Server {
  fn handle(edit self, request: TestRequest) -> TestResponse? {
    @paths.push(request.path)
    text_response(200, "")
  }
}

test "nothing in an SVG is run or fetched" with test_tabs, Server = Listener {} {
  tab = open_blank_sheet()
  asked = Server.paths
  open_file(
    tab,
    "sly.svg",
    full_page(
      `<script>localStorage.ran = 1; fetch("/ran")</script><style>@import "/more.css";</style>`
        + `<image href="/photo.png" onerror="localStorage.ran = 1"/>`
        + `<circle cx="100" cy="100" r="50"/>`
    ).bytes,
  )

  expect contents(come_to_rest(tab))[0] == "wall 50 50 150 150"
  expect message(tab) == "1 outline taken. Left out: 1 unread."
  expect tab.stored(:local, "ran") is none and Server.paths == asked
}

test "files that are dropped one straight after another open in turn" {
  tab = open_blank_sheet()
  for length in [10, 20, 30] {
    tab.add_file("{length}.svg", "", full_page("<path d='M9 9h{length}'/>").bytes)
  }

  tab.drop_files(css("#sheet"), ["10.svg", "30.svg"])
  tab.drop_files(css("#sheet"), ["20.svg"])
  wait(100ms)
  expect tally(tab) == "20 mm in 1 line"
  tab.click("Undo")
  expect tally(tab) == "10 mm in 1 line"
  tab.click("Undo")
  expect tally(tab) == "0 mm in 0 lines"
}
