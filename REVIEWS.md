# Reviews

## 2027-01-09, at 332a2f7

I drove the built page in Chromium, and measured the saved files with separate code.

- **Growth and the Plotter SVG.** All six starters and a sheet with no parcel, fully grown and then
  at the widest folds, and 14 random drawings with narrow places, Fix and Feed. Nothing crossed or
  changed sides, no fixed point moved, and growth kept the 0.8 and 1.6 mm in the file.
- **Opening SVGs.** 654 icons and diagrams, 564 letters and signs from six fonts, and 700 random
  shapes. The random ones that were taken were within 0.1 or 0.5 mm of where Chromium draws them.
- **Keeping work.** Sheet files, Undo, reloading at once, two tabs, dropping a file, choosing the
  same one twice, and one that's cut short. Nothing was lost.
- **Size.** With 9,500 lines, 2,900 rings or 19 m of diagonals, opening and plotting each took under 1 s.

I didn't check the Print PNG, touch or other browsers.

### Bugs

All three are in reading an SVG. A "full page" is as in TICKET.md.

**1. A style with `&gt;` in its selector hides or moves shapes that it doesn't match, with no warning.**
That's the usual way for a program to write `>` in XML. Open a full page with:

    <style>#guides &gt; circle { display: none }</style>
    <rect x="20" y="20" width="60" height="60"/><circle cx="140" cy="140" r="30"/>

- Right: two walls. Nothing is named `guides`, Chromium shows both shapes, and README.md says that
  such a selector is ignored. With a plain `>` the page does take both.
- Seen: the circle is gone, and the message is "1 outline taken. None left out." `&#62;` does the same.
- With `transform: translate(20px, 0)` in the rule, the circle is taken 20 mm too far to the right.
- With `#guides &gt; *`, the file is refused: "It has no outline that can be taken. None left out."

**2. An SVG whose tags have a prefix other than `svg:` is refused as not being an SVG.** Python's
ElementTree writes this by default, when it reads a plain SVG and saves it again:

    <ns0:svg xmlns:ns0="http://www.w3.org/2000/svg" width="200mm" height="200mm"
      viewBox="0 0 200 200"><ns0:circle cx="100" cy="100" r="50" /></ns0:svg>

- Right: one round wall. It's a valid SVG that Chromium shows, and no limit in README.md rules it out.
- Seen: "It's neither an SVG nor a sheet file."
- A prefix on just one shape loses it with no warning. A full page with the square from bug 1 and
  `<s:circle xmlns:s="http://www.w3.org/2000/svg" cx="140" cy="140" r="30"/>` gives "1 outline
  taken. None left out."

**3. Some rarer styles give a different picture from a browser's, with no warning.** README.md says
that styles can hide or transform a shape, and has no limit for these. Each is a full page with the
square and the circle from bug 1. The right answer is Chromium's, or else to count the circle as unread.

| With | Chromium | The page, which says "None left out." |
|-|-|-|
| `<style media="print">circle{display:none}</style>` | shows the circle | loses it |
| `style="translate:-80px 0"` on the circle | has it at (60, 140) | has it at (140, 140) |
| `style="scale:0"` on the circle | hides it | takes it |

### For the owner to decide

These follow the limits in README.md, but could surprise someone. I saw each of them.

- **What a browser doesn't show can become a wall, and the message doesn't say so.** That goes for
  a shape with no fill or stroke, a part that's clipped away, and one that's hidden by a selector
  such as `#guides > circle`. An invisible frame round a circle puts the line outside the circle.
- **A shape that gets its size from a style,** as in `circle{r:30px}`, is neither taken nor counted.
- **A scrap beside the page shrinks the drawing.** On an A4 page, a 100 mm circle came out 20 mm
  across, since another lay 800 mm to its right, off the page.
- **The page's own Plotter SVG doesn't always open whole.** The sheet file is the safe way to keep work.
  - 12 m of imported walls and 11.8 m of grown line plot to a file that's refused for being over 20 m.
  - A short line can be left out as too small, even the slanting 2 mm one that Open itself added.

## 2027-01-09, a second look, at c040ccf

The code is the same, so the bugs above still stand. I drove the built page in Chromium, and looked
where that review didn't. Places are in mm from the sheet's top left.

- **Whether lines with room do grow.** About 580 runs, with lines between walls or fixed ends,
  hairpins, zigzags, 2 mm seeds and a narrow band, at several fold widths. See bug 1.
- **The Print PNG,** with layers off, in Relief and in Terraces. See bug 2. Coral, Brain and Tiles
  gave the same pixels after a reload. With 13.6 m of line in Terraces, it took 1 s.
- **Drawing.** Quick loops, overshoots and drags off the sheet. See bug 3. Drawing by keyboard
  worked, and so did the shortcuts from a slider or a disabled button. So did emulated touch, with
  a second finger, a long press and a cancel. Nothing ran off the side from 320 to 2,560 px wide.
- **Going Back** to the page after another tab or a later visit had saved. Nothing was lost.

I didn't check other browsers or a real touch screen, and didn't try reading SVGs again.

### Bugs

**1. A straight line can stop at once as "Fully grown", in a parcel that's all but empty.** It happens
when both its ends are held, by walls or by Fix. It's a matter of chance, so press Blank sheet, draw
one of these, press Grow, and repeat. The page starts with folds of 4.8 mm.

| Box | Line | Folds | Stopped | At |
|-|-|-|-|-|
| (85, 20) to (115, 180) | (87, 100) to (113, 100) | 7.5 mm | 23 of 40 times | 24 mm |
| (94, 20) to (106, 180) | a click at (100, 100) | 4.8 mm | 4 of 20 | 8 mm |
| (20, 20) to (180, 180) | (85, 100) to (115, 100), and a click of Fix on each end | 4.8 mm | 3 of 20 | 30 mm |

- Right: it buckles and fills the box. SPEC.md says that stretches "with room carry on", and there's
  80 mm of bare paper on each side. When they don't stop, the first two grow to 517 and 234 mm.
- Seen: the line stays straight, Grow is disabled, and the status is "Fully grown. Narrower folds
  would fit into tighter places."
- Feed didn't start it again, nor did reloading, in 16 tries of each. Undo and Grow stopped in the
  same way. The narrowest folds helped in 10 of those 16.
- I also saw it with a slanting line, in a box 60 mm wide, and with 40 mm free between fixed ends.

**2. In Terraces, a ring's inward growth can't be seen, on the screen or in the Print PNG.** Press
Blank sheet and Terraces. Draw an Oval from (40, 40) to (160, 160), drag a Ring from (100, 100) to
(155, 100), and let it grow fully.

- Right: the grown line shows, as it does in Relief, and as an open line does in Terraces. SPEC.md
  says that "the final line is saved for printing". The first outline is meant to be the top layer,
  but here the line itself is missing from the picture.
- Seen: a plain cream disc with a few bumps at its rim, while the page says 2.24 m. The disc hides
  91% of the line's points. A Line that's drawn on it is refused, with "Draw it in a clear space".
- A whole ring can be hidden too. At the widest folds, grow a Ring from (100, 100) to (170, 100) in a
  Box from (20, 20) to (180, 180). Click with Ring near the middle, in a gap that's outside the
  grown ring. The page says "in 2 lines", but neither the screen nor the PNG shows the new one.

**3. A loop that's drawn quickly loses the corner where it began.** With Freehand or Line, drag
through (100, 20), (140, 180) and (60, 180), and back to (100, 20). Move the pointer 10 mm at a time,
which is about 40 px on a laptop.

- Right: the whole triangle. README.md says that a loop "loses only what overlaps within 6 mm of
  it, or its loose ends if they cross", and nothing here overlaps or crosses.
- Seen: the tip is cut off flat, 10 mm short. With moves of 20 mm it's 20 mm short, and with moves
  of 2 mm only 2 mm. A square that's begun at a corner loses that corner in the same way.
