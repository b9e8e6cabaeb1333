# Reviews

## 2027-01-09, at 332a2f7

I drove the built page in Chromium, and measured the saved files with separate code.

- **Growth and the Plotter SVG.** All six starters and a sheet with no parcel, fully grown and then
  at the widest folds, and 14 random drawings with narrow places, Fix and Feed. Nothing crossed or
  changed sides, no fixed point moved, and growth kept the 0.8 and 1.6 mm in the file.
- **Opening SVGs.** 654 icons and diagrams, 564 letters and signs from six fonts, and 700 random
  shapes. The random ones that were taken were within 0.1 or 0.5 mm of where Chromium draws them.
- **Keeping work.** Sheet files, Undo, reloading at once, two tabs, dropping a file, choosing the
  same one twice, and one that's cut short. Nothing was lost.
- **Size.** With 9,500 lines, 2,900 rings or 19 m of diagonals, opening and plotting each took under 1 s.

I didn't check the Print PNG, touch or other browsers.

### Bugs

All three are in reading an SVG. A "full page" is as in TICKET.md.

**1. A style with `&gt;` in its selector hides or moves shapes that it doesn't match, with no warning.**
That's the usual way for a program to write `>` in XML. Open a full page with:

    <style>#guides &gt; circle { display: none }</style>
    <rect x="20" y="20" width="60" height="60"/><circle cx="140" cy="140" r="30"/>

- Right: two walls. Nothing is named `guides`, Chromium shows both shapes, and README.md says that
  such a selector is ignored. With a plain `>` the page does take both.
- Seen: the circle is gone, and the message is "1 outline taken. None left out." `&#62;` does the same.
- With `transform: translate(20px, 0)` in the rule, the circle is taken 20 mm too far to the right.
- With `#guides &gt; *`, the file is refused: "It has no outline that can be taken. None left out."

**2. An SVG whose tags have a prefix other than `svg:` is refused as not being an SVG.** Python's
ElementTree writes this by default, when it reads a plain SVG and saves it again:

    <ns0:svg xmlns:ns0="http://www.w3.org/2000/svg" width="200mm" height="200mm"
      viewBox="0 0 200 200"><ns0:circle cx="100" cy="100" r="50" /></ns0:svg>

- Right: one round wall. It's a valid SVG that Chromium shows, and no limit in README.md rules it out.
- Seen: "It's neither an SVG nor a sheet file."
- A prefix on just one shape loses it with no warning. A full page with the square from bug 1 and
  `<s:circle xmlns:s="http://www.w3.org/2000/svg" cx="140" cy="140" r="30"/>` gives "1 outline
  taken. None left out."

**3. Some rarer styles give a different picture from a browser's, with no warning.** README.md says
that styles can hide or transform a shape, and has no limit for these. Each is a full page with the
square and the circle from bug 1. The right answer is Chromium's, or else to count the circle as unread.

| With | Chromium | The page, which says "None left out." |
|-|-|-|
| `<style media="print">circle{display:none}</style>` | shows the circle | loses it |
| `style="translate:-80px 0"` on the circle | has it at (60, 140) | has it at (140, 140) |
| `style="scale:0"` on the circle | hides it | takes it |

### For the owner to decide

These follow the limits in README.md, but could surprise someone. I saw each of them.

- **What a browser doesn't show can become a wall, and the message doesn't say so.** That goes for
  a shape with no fill or stroke, a part that's clipped away, and one that's hidden by a selector
  such as `#guides > circle`. An invisible frame round a circle puts the line outside the circle.
- **A shape that gets its size from a style,** as in `circle{r:30px}`, is neither taken nor counted.
- **A scrap beside the page shrinks the drawing.** On an A4 page, a 100 mm circle came out 20 mm
  across, since another lay 800 mm to its right, off the page.
- **The page's own Plotter SVG doesn't always open whole.** The sheet file is the safe way to keep work.
  - 12 m of imported walls and 11.8 m of grown line plot to a file that's refused for being over 20 m.
  - A short line can be left out as too small, even the slanting 2 mm one that Open itself added.
