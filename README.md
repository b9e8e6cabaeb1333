# The Line That Keeps Growing

This web page makes drawings for a pen plotter or a printer. You draw a parcel and put a short line
in it. The line then lengthens and buckles into ruffles, like a coral or a brain, until it fills the
parcel. It never breaks or crosses itself, so a plotter can draw it in one stroke.

The page is written in Stet, whose pages are experimental, and it has only been tried in Chromium.

## Your first drawing

You need Stet, and Node 22.15 or later. Run this in the project's folder, and then open
http://127.0.0.1:8080.

    stet run --watch

The page opens on a line that's already growing. The sheet is 200 × 200 mm, and the places below are
in millimeters from its top left.

1. Press **Blank sheet**, and leave **Fold width** at 4.8 mm.
2. Choose **Box**, and drag from (20, 20) to (180, 180). That's your parcel, and its edge is a wall.
3. Choose **Line**, and click at (100, 100), in the middle. The page says "8 mm in 1 line".
4. Press **Grow**, and wait until the page says "Fully grown". There's now about 5 m of line.
5. Press **Plotter SVG**. Your browser saves the drawing as `growing-line.svg`.

**Print PNG** saves it in color as `growing-line.png`, and **Save sheet** saves
`growing-line-sheet.json`, which you can carry on with later. You can also begin from one of the six
starters under **Ready to grow**, or **Open** an SVG of your own shapes. Press `?` to see the keys.

## What's proved, and what's only tested

Stet's compiler proves these things for every input.

- No line or wall ever crosses or touches another, or itself.
- Growth keeps every line whole, and on its own side of each wall. It never presses lines together.
- Drawing, erasing and brushing change only the line or the points that they're given.
- The paths that are worked out for the Plotter SVG don't cross either. How closely they follow the
  line is checked on every save.
- A saved sheet, if it opens, has the lines that were saved.
- Every outline that's found in an SVG is either put on the sheet or counted as left out.

Everything else is only tested. That includes that lines do grow and fill their parcels, how a drag
or an SVG becomes a shape, what's written in the Plotter SVG and the Print PNG, Undo, when the sheet
is saved, and all that the page shows.

The rest of this file has the rules, by subject. A rule is only tested unless it's called proved,
and [The limits of the proofs](#the-limits-of-the-proofs) says what a proof leaves open.

## Drawing and erasing

**Box**, **Oval** and **Freehand** draw the wall of a parcel. **Line** and **Ring** draw a line that
can grow, and a ring is a line that's closed. A line doesn't need a parcel, since the edge of the
sheet holds it in too. Each line or wall is a chain of short straight segments between points.

- A shape that would touch another, or itself, is refused whole.
- A loop that's drawn by hand loses only what overlaps within 6 mm of it, or its loose ends if they
  cross. Drawing it quickly costs no corner.
- A move of under 1.2 mm may be ironed out, as a shake of the hand.
- A ring that's being dragged out stops widening 1 mm from the sheet's edge.
- **Erase** takes away the whole of a line or a wall, and a line's earlier outlines with it.
- The page loads with Box chosen if the sheet is blank, Line if it has only walls, and else Feed.
- To draw or brush without a pointer, Tab to the sheet, move with the arrows, and use Space to press
  down and to let go.

These rules are proved.

- **Nothing crosses.** No two segments of any lines or walls share a point, except where one carries
  on from the other, and each line is one unbroken chain. That holds for any drawing that the code
  can make, including one that's loaded from storage or from any file.
- **Adding a shape** adds just the line that it's given, or else changes nothing. **Erasing** takes
  away just the line that it's given. Both leave every other line as it was, with the same points,
  fixed parts, food and age. Which line a click picks is only tested.

## Growth

In each step of growth, the points push one another apart, and new ones are put in wherever the line
has room. A stretch that has no room is crowded. Lines grow until they fill their parcels, and those
with room carry on after others have stopped. **Fold width** sets how far apart the folds settle.

- A straight stretch that's held at both ends, by walls or by Fix, buckles if there's room beside
  it. If its fixed ends are only about a fold apart, it may fold out on one side and fill just that.
- Wider folds also apply to what has already grown. But growth never takes a point away, so they
  can't thin it out.
- The page never narrows the folds by itself. When growth is over, the status suggests narrower
  folds, unless they're at their narrowest or every point is fixed.
- A place that was drawn or kept narrower than the gaps below gets no new points until it widens.

These rules are proved of every step.

- **The lines are kept.** A step never changes the number of lines, never opens a loop or closes an
  open line, and leaves each line all of its own points, in their order.
- **Every line stays on its own side** of every wall, and of every other line that's a loop, however
  small the line is. Inside and outside are defined by the winding number.
- **Nothing jumps over anything.** The points move in turn, each at most once and in a straight
  line. The way is clear of every other point, and of every segment but the point's own two, and
  those two sweep over no other point. Then a segment may be bent out to one new point, and it
  sweeps over no other point either.
- **Lines keep clear.** From center to center, no segment of a line comes within 0.8 mm of another.
  It keeps 1.6 mm from a wall or the sheet's edge. One that was nearer already may stay or move off,
  but gets no nearer. The two segments before it and the two after are let off. Those are under 5 mm
  away along the line, since growth stretches no segment beyond 1.66 mm, though an old or edited
  sheet may have longer ones.
- **Walls and fixed points are left alone.** They don't move, and get no new point after them.
  Growth never fixes or frees a point.
- **A point that's marked as crowded gets no new point after it.** It isn't rigid, so it may still
  shift, and its segment may stretch a little. Marking the right points is only tested.

It's also proved that setting the fold width changes no line until the next step.

## The brushes

**Feed** speeds up a stretch, **Fix** freezes it, and **Wash** undoes either. Food runs out after a
few seconds of growth, and doesn't make a crowded stretch grow.

It's proved that the brushes move nothing. Of a line's points that a brush covers, Fix freezes them
all, Wash leaves them free and unfed, and Feed feeds the free ones and thaws none. No other point
changes. Which points a brush covers is only tested.

## The look, and the Print PNG

A sheet's look is its **Colors**, its **Earlier outlines** and **Show walls**. Earlier outlines are
shown as shaded layers, in **Relief** or as **Terraces**. The Print PNG has the same look as the
screen, and the same lines as the Plotter SVG.

- Earlier outlines are only shading. They overlap each other, and sometimes reach past a wall.
- They never hide a line. In Terraces every line and ring is painted over them, and stands out in
  all six colors. It gets a thin rim if there's a ring on the sheet, since a ring's terraces can be
  the color of a line.
- Even the widest painted line doesn't cover a wall that it has grown toward.
- The preview of a shape and the brush's circle have a contrast of 3 to 1 with any ground.

## The Plotter SVG

The file is 200 × 200 mm, and has one unbroken path of straight segments for each line. The lines
are in a layer named "1 lines". The walls, if they're shown, are in one named "2 walls". Saving
changes nothing on the sheet, and the same sheet always gives the same file.

The lines are first smoothed, which gives them a point about every 0.5 mm, while a wall has one
about every millimeter. It's proved that smoothing keeps every drawn point in its place and order,
and leaves the walls as they are. The smoothed lines don't cross or change sides, and if the drawing
has no narrow place, nor do they. That a narrow place gets no narrower, and looks no wider, is only
tested.

Then the points that a pen doesn't need are left out. Every save puts the result through a check
that's proved to make sure of these rules. If the check failed, the file would keep every point.

- Each path keeps its start, its end and the order of its points, and gains none. So a closed path
  starts at the same point even if that's in the middle of a straight side.
- Each point that's left out is within 0.1 mm of the segment that takes its place.
- The paths don't cross or change sides.
- Where a path cuts a corner, it keeps the same 0.8 mm and 1.6 mm as growth does. Two segments of
  one line are let off if at most 5 mm of it lies between them.

These rules are only tested.

- The check never fails, and the file holds just the checked paths, at true size.
- The whole of each path stays within 0.1 mm of the full one, both ways.
- Even where segments are let off, parts of a line that are over 5 mm apart along it keep their gap.
- Keeping clear comes before saving points. Where a stretch has about 0.2 mm or less to spare, it
  only loses points that are exactly in line.
- A Box is its four corners. A fully grown starter keeps at most 40% of its points, and 99% of its
  lines' length.

## Undo

Undo goes back as many as 30 steps, and winds back growth and the fold width as well as drawing.

- Blank sheet, a starter and opening a file are each one step. A starter straight after Blank sheet,
  with the look unchanged, is one step with it.
- Changes of the fold width are one step, until the slider rests for more than a second.
- Changing the look is no step. But undoing a starter brings back the Colors and Earlier outlines
  that it replaced, and undoing another tab's sheet or a sheet file brings back the whole look. Redo
  brings back what was showing at the Undo.

## Keeping a sheet

The browser keeps one sheet, which comes back paused and without its undo history. So once Blank
sheet, a starter or Open has replaced it, a reload loses it for good. Save sheet is the way to keep
more than one.

- The sheet is kept after a second of rest, every ten seconds while it grows, and on leaving.
- All tabs share that sheet. When one saves, the others show its sheet, paused, and what they had
  before is one Undo away.
- A sheet file has all that a reload brings back, and one that you saved always opens exactly as it
  was.

It's proved that a sheet from the browser, if it opens, has the same fold width and the same lines,
with their points, fixed parts, food and age. A sheet file that was saved here, if it opens, gives
back all that was written in it, and so has those too. For both kinds, it's only tested that the
sheet does open, that its look and layers come back, and that the browser stores it.

## Opening a file

**Open** takes a sheet file or an SVG, and so does dropping one on the page. Of several dropped
files, the first is opened. It replaces the sheet, which is then paused. An SVG leaves the fold
width and the look alone. Nothing in a file is run or fetched.

A refusal gives its reason, and changes nothing. A file is refused in each of these cases.

- It's neither kind of file, or it's damaged.
- It's over 10 MB, which is 10 × 1024 × 1024 bytes.
- Its detail is packed far finer than a pen can draw, such as meters of teeth that are 0.04 mm
  apart, so that it would take more than a few seconds.
- It's an SVG with nothing to take, or with over 20 m of outlines. That includes the outlines that
  would be left out.

A sheet file that's still as long as when it was saved is let off the limits on size and detail. A
Plotter SVG is held to the same limits as any other SVG, so a very full one is refused, and a tiny
line in one is left out. A sheet file is the safe way to keep work.

### What's found in an SVG

Each subpath of an SVG's paths and shapes is one outline. A shape with no width, height or radius
isn't one, and nor is a lone move.

- **What's hidden or only defined** is ignored. Hidden means `display: none`, `visibility: hidden`,
  an opacity of 0 or a `transform` that scales by 0. Fill, stroke, clipping, masks and markers
  aren't looked at. A `<switch>` shows the first thing in it that needs no extension.
- **A background** is ignored. That's a rectangle that covers the page, even if it's written as a
  path or a polygon of four straight sides. But a path in a layer named "1 lines" or "2 walls" is
  never one, since that's how a Plotter SVG has a wall round the sheet's edge.
- **Text, images and clones** are left out as unread. So is a whole shape, counted once, if it has a
  mistake in its numbers or transforms, a length in a unit other than px, mm, cm, in, pt, pc or %,
  or a transform about its own box.
- **Styles** come from attributes, `style` and `<style>`, whose selectors may be `*`, `tag`,
  `.class`, `#id`, `tag.class` or `tag#id`. Others are ignored, as are `@` rules and animations.
  A style's `media` isn't looked at, so one that's only for print applies too. Styles can hide a
  shape or give it a `transform`, but the separate `translate`, `rotate` and `scale` properties
  aren't looked at. Only attributes give a shape its size, so one that's sized only by a style is
  neither taken nor counted.
- **A layer** is a group, and is named by its label, `data-name` or `id`.
- **A tag** counts if it's in SVG's namespace, whatever its prefix, and any other is ignored with
  all the shapes in it. The root may name no namespace, or give it as an entity, and then tags that
  do the same count too. `svg:` needn't be declared.
- **A character** means the same if it's escaped, as `&gt;`, `&#62;` or `&#x3e;`. Entities that the
  file defines aren't expanded. A file may be in UTF-8 or UTF-16, and not compressed.

### What becomes of its outlines

1. The page is the viewBox, or else the width and height, at 96 px to the inch. One of at most
   200 mm each way, given in mm, cm or inches, is centered at true size. Any other has its outlines
   scaled to 180 mm and centered. Shapes beside the page then count too, so a scrap that's far off
   shrinks the rest.
2. A closed outline becomes a wall, within 0.1 mm, and any other becomes a line, within 0.5 mm. In a
   layer named "1 lines", a closed one becomes a ring. An outline also counts as closed if it ends
   within 0.05 mm of its start.
3. In the file's order, an outline is left out whole if it's under 2 mm both ways, leaves the sheet,
   or would touch itself or one that's been taken. Touching is judged once it has been fitted with
   points, about 1 mm apart, so parts that are nearer than that 0.1 or 0.5 mm may or may not count.
   A wall's finer detail takes more points, which keep a growing line a little further off.
4. A region that's inside an odd number of walls, and has no line or ring, gets a line of 2 to 8 mm
   in its widest part, at least 1.6 mm from the walls. It may go without if no 7 mm circle fits in
   it. In a region under about 8 mm wide, the line may need narrower folds to grow.
5. A message counts all of that, and stays until it's dismissed or something else is opened. If any
   outline was touching, it says to merge such shapes or move them apart first.

It's proved that each outline that's found is either a line or wall of its own on the sheet, with
just the points that were fitted to it, or is counted as left out. The counts add up to the number
found. Finding, placing and fitting the outlines are only tested, so a shape that's missed isn't
counted at all. It's also only tested that one is left out only when it has to be, and that the
message gives the right reason.

## The limits of the proofs

The points have whole-number coordinates, so the tests for crossing are exact. They're also proved
to mean what they say. Segments that the code calls apart have no point in common, and a point that
it calls outside a triangle isn't in it or on its edge. The formulas for a distance and for the gap
between two segments are only tested.

- The proofs say that nothing bad happens. Code that never grew, and refused every shape, would
  satisfy them. That a change is refused for crossing only when it has to be is only tested.
- They're about calls that return, so they don't rule out a panic or a hang. `stet prove` lists 13
  helpers that are assumed to return.
- The proofs of growth are about `Artwork.step`. The compiler checks that nothing else in the page
  moves a point, and that only smoothing also puts one into a line. That doesn't cover swapping in a
  whole sheet, as Undo and loading do, and that the page swaps in the right one is only tested.
- The canvas and the PNG round off corners and give the line a width, so the proofs aren't about
  their pixels.

Some things are checked as the page runs. If one of the first two checks failed, the erasing or the
opening would stop with a panic and change nothing.

- Erasing adds the remaining lines to a new sheet, and checks that none is refused. That none ever
  is refused is only tested.
- Opening an SVG checks that the short lines that it adds touch nothing.
- An index or a sum that isn't proved to be in range is checked where it's used.

## Working on the code

    stet test       # runs the tests, of which the page's need Chromium
    stet prove      # proves the claims
    stet release    # writes the site to site/dist

The code is all in site/src. Unproved physics proposes each change, and a proved check decides.
Every swap of the whole sheet goes through `hand.swap_sheet`, which the compiler checks.

| Part | Files |
|-|-|
| The proved rules | geometry, grid, mesh, outline, drawing (with clearance) |
| What the claims mean, and their lemmas | sides, turns, proofs/ |
| Growth | forces, garden (with brushes and strands), artwork |
| Tools and shapes | vector, shapes, tools, gesture, loops, eraser, starters |
| Pictures and files | inks, look, painting, stacking, plot, keepsake, sheet_file |
| Fewer points in the plot | thinning, fidelity, atlas, ruler |
| Reading an SVG | tags, namespaces, elements, numbers, transform, styles, viewports, path_data, svg_shapes, tracing, svg_file |
| Making a sheet of a file | opening, refusal, effort, placing, fitting, sowing, importing, report |
| The page's state | studio, history, hand, settings, pacing, canvas, keys, downloads, shelf, autosave |
| Views | app, easel, crosshair, transport, toolbox, controls, gallery, help, opener |
| What the tests share | shape_samples, svg_samples, garden_steps, page_steps, deeds, color_measures, picture, inflate, slow_model |

The tests compare the code with a slow model, which has to stay separate from it. That model judges
which changes should be refused, and measures every gap in the Plotter SVG as random drawings grow.
It also measures that file's 0.1 mm for each starter and for random sheets, and judges which of some
random nested shapes should get a line. Other tests count the crowded points plainly in every step
of two runs, grow random straight lines that are held at both ends, spell an SVG's prefixes and
escapes at random, and decode the Print PNG to compare its pixels with the plot and the screen.

The page uses Stet's look, icons, dialog, toasts, tooltips, shortcuts, uploads and extra/undo. It
leaves out extra/zoomable, because that takes a drag to mean panning, and here a drag draws. The
message about an SVG isn't a toast, because the page can't take a toast away when another file
opens.
