# The Line That Keeps Growing

A plain stroke lengthens and buckles into coral-like ruffles, and fills the parcel that you drew
around it without ever crossing itself. It's a web page written in Stet, whose pages are
experimental. It has only been tried in Chromium.

    stet run --watch    # serves it at http://127.0.0.1:8080 (needs Node 22.15 or later)
    stet test           # the page's tests need Chromium
    stet prove
    stet release        # writes the site to site/dist

## How to use it

1. Press **Blank sheet** and draw a parcel with **Box**, **Oval** or **Freehand**. Or pick one of
   the six sheets that are ready to grow.
2. Put a **Line** or a **Ring** in it, and press **Grow**.
3. Brush with **Feed** to speed up a stretch, **Fix** to freeze it, and **Wash** to undo either.
4. Show earlier outlines as shaded layers, in **Relief** or as **Terraces**.
5. Save a **Plotter SVG**, which is 200 × 200 mm with one path for each line, or a **Print PNG**.
6. **Save sheet** keeps the sheet in a file. **Open** takes such a file, or an SVG of your own
   shapes, and so does dropping one on the page.

Undo winds back growth and the fold width as well as drawing, for 30 steps. Choosing colors,
Earlier outlines or Show walls is no step. But undoing a starter brings back the colors and Earlier
outlines that it replaced, undoing another tab's sheet or a sheet file brings back all three, and
Redo brings back what was showing at the Undo.

Press `?` for the keys. To draw or brush without a pointer, Tab to the sheet, move with the arrows,
and use Space to press down and to let go.

Where the brief was silent:
- A line doesn't need a parcel, since the edge of the sheet holds it in too.
- A shape that would touch another is refused whole. A loop that's drawn by hand loses only what
  overlaps within 6 mm of it, or its loose ends if they cross, and drawing it quickly costs no
  corner. A move of under 1.2 mm may be ironed out, as a shake of the hand.
- Food runs out after a few seconds of growth, and doesn't make a crowded stretch grow.
- A straight stretch that's held at both ends, by walls or by Fix, buckles if there's room beside
  it. If its fixed ends are only about a fold apart, it may fold out on one side and fill just that.
- Growth never takes a point away, so wider folds can't thin out a part that has already grown.
- A starter straight after Blank sheet, with the look unchanged, is one step for Undo with it.
- Earlier outlines never hide a line. In Terraces every line and ring is painted over them, with a
  thin rim if there's a ring on the sheet, since a ring's terraces can be the color of a line.
- The sheet is kept in the browser and comes back paused, without its undo history. It's saved after
  a second of rest, every ten seconds while it grows, and on leaving.
- All tabs share the one sheet. When one saves, the others show that sheet, paused, and what they
  had before is one Undo away.

### What the owner has settled
- **Wider folds apply to what has already grown, but lines keep clear.** Growth never brings a line
  within 0.8 mm of another line, or of a part of itself that's more than 5 mm away along it, from
  center to center in the Plotter SVG. From a wall or the sheet's edge the owner asked for at least
  that, and it keeps 1.6 mm, so that the widest painted line doesn't cover a wall. A place that was
  drawn or kept narrower may stay or widen, but never narrows, and meanwhile gets no new points.
- **The browser keeps one sheet only.** Blank sheet, a starter or Open replaces it, and after a
  reload Undo can't bring it back. Save sheet is the way to keep more.
- **A crowded stretch isn't rigid.** It gets no new points, but may still shift and stretch a little.
- **The page never narrows the folds by itself.** When growth is over, the status suggests narrower
  folds, unless they're at their narrowest or every point is fixed.

## The Plotter SVG

In full, a smoothed line has a point about every 0.5 mm, and a wall has one about every millimeter.
The file leaves out the points that a pen doesn't need.

1. Each path stays within 0.1 mm of the full one, both ways. It's still one unbroken path of straight
   segments, and an open line keeps its two ends. A Box is its four corners.
2. A fully grown starter keeps at most 40% of its points, and 99% of its lines' length.
3. Saving changes nothing on the sheet, and the same sheet always gives the same file.

Where the ticket was silent:
- **Nothing crosses, and lines keep clear, in the file too.** That comes before saving points. So
  where a stretch has about 0.2 mm or less to spare, it only loses points that are exactly in line.
- A closed path still starts at the same point, even if that's in the middle of a straight side.

## Opening files

Either kind of file replaces the sheet, paused, as one step for Undo. A sheet file has all that a
reload brings back, and one that you saved always opens exactly as it was. An SVG leaves the fold
width and the look alone.

1. Each subpath of an SVG's paths and shapes is one outline. What's hidden or only defined is
   ignored, and so is a rectangle that covers the page. Text, images and clones are left out as
   unread. Nothing in a file is run or fetched.
2. A page of at most 200 mm each way, given in mm, cm or inches, is centered at true size. Any other
   has its outlines scaled to 180 mm and centered.
3. A closed outline becomes a wall, within 0.1 mm, and any other a line, within 0.5 mm. In a layer
   named "1 lines", a closed one becomes a ring.
4. In the file's order, an outline is left out whole if it's under 2 mm both ways, leaves the sheet,
   or would touch itself or one that's been taken.
5. A region that's inside an odd number of walls, and has no line, gets a short one. It may go
   without if no 7 mm circle fits in it.
6. A message counts all of that, and stays until it's dismissed or something else is opened. If any
   outline was touching, it says to merge such shapes or move them apart first.

A file is refused, with the reason, if it's neither kind, is damaged or is over 10 MB. So is an SVG
with nothing to take, or with over 20 m of outlines. A refusal changes nothing.

Where the ticket was silent:
- **Limits.** 10 MB is 10 × 1024 × 1024 bytes. The 20 m includes outlines that would be left out. To
  keep within a few seconds, a file is also refused if its detail is packed far finer than a pen can
  draw, such as meters of teeth that are 0.04 mm apart. A sheet file that's still as long as when it
  was saved is let off both that and the 10 MB. Of several dropped files, the first is opened.
- **Hidden** means `display: none`, `visibility: hidden`, an opacity of 0 or a `transform` that
  scales by 0. Fill, stroke, clipping, masks and markers aren't looked at. A `<switch>` shows the
  first thing in it that needs no extension. A shape with no width, height or radius, or a lone
  move, is no outline.
- **Styles** come from attributes, `style` and `<style>`, whose selectors may be `*`, `tag`,
  `.class`, `#id`, `tag.class` or `tag#id`. Others are ignored, as are `@` rules and animations.
  A style's `media` isn't looked at, so one that's only for print applies too. Styles can hide a
  shape or give it a `transform`, but the separate `translate`, `rotate` and `scale` properties
  aren't looked at. Only attributes give a shape its size, so one that's sized only by a style is
  neither taken nor counted.
- **Unread** also counts a whole shape, once, if there's a mistake in its numbers or transforms, a
  length in a unit other than px, mm, cm, in, pt, pc or %, or a transform about its own box.
- **A character** means the same if it's escaped, as `&gt;`, `&#62;` or `&#x3e;`. Entities that the
  file defines aren't expanded. A file may be in UTF-8 or UTF-16, and not compressed.
- **A tag** counts if it's in SVG's namespace, whatever its prefix, and any other is ignored with
  all the shapes in it. The root may name no namespace, or give it as an entity, and then tags that
  do the same count too. `svg:` needn't be declared.
- **The page** is the viewBox, or else the width and height, at 96 px to the inch. A background may
  also be a path or a polygon that's just four straight sides. But a path in a layer named "1 lines"
  or "2 walls" is never one, since that's how a Plotter SVG has a wall round the sheet's edge.
- **Shapes beside the page** count when it's scaled, so a scrap that's far off shrinks the rest.
- **A Plotter SVG** is held to the same 20 m and 2 mm as any other. So a very full one is refused,
  and a tiny line is left out. A sheet file is the safe way to keep work.
- **Closed** includes ending within 0.05 mm of the start. A layer is a group, named by its label,
  `data-name` or `id`.
- **Touching** is judged once an outline has been fitted with points, about 1 mm apart. So parts
  that are nearer than rule 3's distances may or may not count as touching. A wall's finer detail
  takes more points, which keep a growing line a little further off.
- **The short line** is 2 to 8 mm long, in the roomiest part of its region. A ring counts as a line.
  In a region under about 8 mm wide it may need narrower folds to grow.

## The rules, and how they're checked

A line is a chain of short straight segments between points with whole-number coordinates, so the
tests for crossing are exact. Unproved physics proposes each change, and a proved check decides.

**Proved of every drawing**
- **Nothing crosses.** In any drawing that the code can make, no two segments of any lines or walls
  share a point, except where one carries on from the other. That includes a drawing that's loaded
  from storage or from any file. Each line is one unbroken chain.
- The tests that these proofs rest on mean what they say. Segments that the code calls apart have no
  point in common, and a point that it calls outside a triangle isn't in it or on its edge.

**Proved of a whole step of growth,** which is `Artwork.step`. The compiler checks that nothing else
in the page moves a point, and that only smoothing also puts one into a line. That doesn't cover
swapping in a whole sheet, as Undo and loading do. That the page swaps in the right one is only tested.
- **The lines are kept.** A step never changes the number of lines, never opens a loop or closes an
  open line, and leaves each line all of its own points, in their order.
- **Every line stays on its own side** of every wall, and of every other line that's a loop, however
  small the line is. Inside and outside are defined by the winding number.
- **Nothing jumps over anything.** The points move in turn, each at most once and in a straight line.
  The way is clear of every other point, and of every segment but the point's own two, and those two
  sweep over no other point. Then a segment may be bent out to one new point, and it sweeps over no
  other point either.
- **Nothing is pressed together.** No segment of a line comes within 1.6 mm of a wall or the sheet's
  edge, or within 0.8 mm of another segment. One that was nearer already gets no nearer. The two
  segments before it and the two after are let off. Those are under 5 mm away along the line, since
  growth stretches no segment beyond 1.66 mm, though an old or edited sheet may have longer ones.
  The formula for the gap between two segments is only tested.
- **Walls and fixed points are left alone.** They don't move, and get no new point after them.
  Growth never fixes or frees a point.
- **A point that's marked as crowded gets no new point after it.** It still gives way to its
  neighbors, so its segment can stretch a little. Doing the marking rightly is only tested.

**Proved of the other changes**
- **Planting** adds just the line that it's given, or else changes nothing. **Erasing** takes away
  just the line that it's given. Both leave every other line as it was, with the same points, fixed
  parts, food and age. Which line a click picks, and erasing its layers, are only tested.
- **The brushes** move nothing. Of a line's points that a brush covers, Fix freezes them all, Wash
  leaves them free and unfed, and Feed feeds the free ones and thaws none. No other point changes.
  Which points a brush covers is only tested.
- **Setting the fold width** changes no line until the next step.

**Of the Plotter SVG.** Saving it first smooths the lines, and then leaves out points.
- **Smoothing is proved** to keep every drawn point in its place and order, and to leave the walls
  as they are. The smoothed lines don't cross or change sides. If the drawing has no narrow place,
  nor do they. That a narrow place gets no narrower is only tested.
- **Leaving out points is checked on every save,** by a check that's proved. If it failed, the file
  would keep every point. It makes sure that:
  - Each path keeps its start, its end and the order of its points, and gains none.
  - Each point that's left out is within 0.1 mm of the segment that takes its place.
  - The paths don't cross or change sides.
  - Where a path cuts a corner, lines stay 0.8 mm apart, and 1.6 mm from the walls and the edge.
    Two segments of one line are let off if at most 5 mm of it lies between them.
- **Only tested:** that the check never fails, the gap between segments that are let off, the
  formula for a distance, and that the file holds just the checked paths, at true size and in the
  right layers.

**Proved of keeping and opening**
- **A sheet that's kept in the browser,** if it opens, has the same fold width and the same lines,
  with their points, fixed parts, food and age.
- **A sheet file** that was saved here, if it opens, gives back all that was written in it, and so
  has the same fold width and lines too. For both kinds, it's only tested that the sheet does open,
  that its look and layers come back, and that the browser stores it.
- **Each outline that's found in an SVG is accounted for.** It's either a line or wall of its own on
  the sheet, with just the points that were fitted to it, or is counted as left out. The counts add
  up to the number found. Finding, placing and fitting the outlines are only tested, so a shape
  that's missed isn't counted at all. It's also only tested that one is left out only when it has to
  be, and that the message gives the right reason.

These proofs say that nothing bad happens. Code that never grew, and refused every shape, would
satisfy them. Nor do they rule out a panic or a hang, since they're about calls that return.
`stet prove` lists 13 helpers that are assumed to return.

**Checked as it runs**
- Erasing plants the remaining lines again. If one were refused, the erasing would stop with a panic
  and change nothing. That none ever is refused is only tested.
- Opening an SVG would stop in the same way, if a short line that it adds touched anything.
- An index or a sum that isn't proved to be in range is checked where it's used.

**Only tested**
- That lines do grow, fill their parcels and stop, and that those with room carry on. That includes
  random straight lines that are held at both ends, at any fold width.
- That the check for crossing rejects a change only when it has to. This is compared with a slow,
  separate model, which also measures every gap in the SVG as random drawings grow.
- How many points the Plotter SVG has, and how long its lines are. The slow model also measures its
  0.1 mm both ways, for each starter and for random sheets, and that a narrow place looks no wider.
- Which points are crowded. In every step of two runs, this is compared with a plain count.
- What's in the Print PNG. The tests decode it, and compare its pixels with the SVG's lines, the
  chosen colors and the screen. That a pressed line doesn't cover its wall is tested in both.
- That every line stands out from the terraces in all six colors, for grown rings and random sheets.
- That the colors of a preview and of the brush's circle have a contrast of 3 to 1 with any ground.
- Reading an SVG, how near its outlines are to the file's, and the refusals. Which regions get a
  line, and its 1.6 mm from the walls, are compared with the slow model on random nested shapes.
  That prefixes and escapes change nothing is tested on files that spell them at random.
- What the brushes reach, that food speeds a line up, turning drags and keys into shapes, the layers,
  Undo, when the sheet is saved, several tabs, and all that the page shows.

The canvas and the PNG round off corners and give the line a width, so the proofs aren't about their
pixels. Earlier outlines are shading, and do overlap each other and sometimes reach past a wall.

## The code

It's all in site/src.

| Part | Files |
|-|-|
| The proved rules | geometry, grid, mesh, outline, drawing (with clearance) |
| What the claims mean, and their lemmas | sides, turns, proofs/ |
| Growth | forces, garden (with brushes and strands), artwork |
| Shapes | vector, shapes, gesture, starters |
| Pictures and files | inks, look, painting, stacking, plot, keepsake, sheet_file |
| Fewer points in the plot | thinning, fidelity, atlas, ruler |
| Reading an SVG | elements, namespaces, numbers, transform, styles, viewports, path_data, svg_shapes, tracing, svg_file |
| Making a sheet of a file | opening, refusal, effort, placing, fitting, sowing, importing, report |
| The page's state | studio, hand, settings, pacing, canvas, keys, downloads, shelf, autosave |
| Views | app, easel, crosshair, transport, toolbox, controls, gallery, help, opener |

The page uses Stet's look, icons, dialog, toasts, tooltips, shortcuts, uploads and extra/undo. It
leaves out extra/zoomable, because that takes a drag to mean panning, and here a drag draws. The
message about an SVG isn't a toast, because the page can't take a toast away when another file
opens.
