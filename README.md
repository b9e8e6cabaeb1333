# The Line That Keeps Growing

A plain stroke lengthens and buckles into coral-like ruffles, and fills the parcel that you drew
around it without ever crossing itself. It's a web page written in Stet, whose pages are
experimental. It has only been tried in Chromium.

    stet run --watch    # serves it at http://127.0.0.1:8080 (needs Node 22.15 or later)
    stet test           # the page's tests need Chromium
    stet prove
    stet release        # writes the site to site/dist

## How to use it

1. Press **Blank sheet** and draw a parcel with **Box**, **Oval** or **Freehand**. Or pick one of
   the six sheets that are ready to grow.
2. Put a **Line** or a **Ring** in it, and press **Grow**.
3. Brush with **Feed** to speed up a stretch, **Fix** to freeze it, and **Wash** to undo either.
4. Show earlier outlines as shaded layers, in **Relief** or as **Terraces**.
5. Save a **Plotter SVG**, which is 200 × 200 mm with one path for each line, or a **Print PNG**.

Undo winds back growth as well as drawing. Press `?` for the keys. Drawing and brushing need a
mouse, a pen or a finger.

Where the brief was silent:
- A line doesn't need a parcel, since the edge of the sheet holds it in too.
- A shape that would touch anything is refused whole, and not trimmed.
- Food runs out after a few seconds of growth, and doesn't make a crowded stretch grow.
- Growth never takes a point away, so wider folds can't thin out a part that has already grown.
- The sheet is kept in the browser and comes back paused, without its undo history. If two tabs are
  open, the one that was changed last is kept.

## The rules, and how they're checked

A line is a chain of short straight segments between points with whole-number coordinates, so the
tests for crossing are exact. Unproved physics proposes each change, and a proved check decides.

**Proved**
- **Nothing crosses.** In any drawing that the code can make, no two segments of any lines or walls
  share a point, except where one carries on from the other. That includes a drawing that's loaded
  from storage, and the smoothed outlines from which the SVG is written. It's also proved that
  segments which the code calls apart really have no point in common.
- **A point never jumps over anything.** A move is rejected unless the straight way to its new place
  is clear of every other point, and of every segment but its own two.
- **Growth keeps the lines.** A step never changes the number of lines, never opens a loop or closes
  an open line, and leaves each line one unbroken chain.
- **Growth leaves walls and fixed points alone.** It doesn't move them, or put a new point after one.
  The brushes move nothing.
- **A stretch that has been found crowded gets no new length.** Measuring the crowding is only tested.

These proofs say that nothing bad happens. Code that never grew would satisfy them.

**Only tested**
- That lines do grow, fill their parcels and stop, and that those with room carry on.
- That a change is rejected only when it has to be. This is compared with a slow, separate model.
- That a line stays on its own side of every wall and loop.
- What the brushes reach and what feeding does, turning drags into shapes, the layers, Undo, saving,
  the text of the SVG, and all that the page shows.

The canvas and the PNG round off corners and give the line a width, so the proofs aren't about their
pixels. Earlier outlines are shading, and do overlap each other and sometimes a wall.

## The code

It's all in site/src.

| Part | Files |
|-|-|
| The proved rules | geometry, grid, mesh, outline, drawing |
| Growth | forces, garden (with brushes and strands), artwork |
| Shapes | vector, shapes, gesture, starters |
| Pictures and files | inks, look, painting, stacking, plot, keepsake |
| The page's state | studio, hand, settings, pacing, canvas, keys, downloads, shelf, autosave |
| Views | app, easel, transport, toolbox, controls, gallery, help |

The page uses Stet's look, icons, dialog, toasts, tooltips, shortcuts and extra/undo. It leaves out
extra/zoomable, because that takes a drag to mean panning, and here a drag draws.
