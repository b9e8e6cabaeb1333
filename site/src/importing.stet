// Plants an SVG's outlines on a new sheet, in the file's order, and accounts for every one.
import ./effort { Effort }
import ./forces { Reach }
import ./garden { Garden }
import ./placing { Placed, placed }
import ./report { Report }
import ./sowing { sow }
import ./svg_file { Svg }

// One that's taken becomes that line of the drawing.
type Fate = taken(Size) | touching | too_small | off_sheet

// Whether an outline is on the sheet, whole and in its place, or else left out for its own reason.
spec fn is_accounted_for(outline: Placed, fate: Fate, garden: Garden) -> Bool {
  match (outline, fate) {
    (:outline(whole), :taken(line)) => garden.drawing.has_outline(line, whole)
    (:outline(_), :touching) | (:too_small, :too_small) | (:off_sheet, :off_sheet) => true
    else => false
  }
}

fn take_each(edit garden: Garden, outlines: [Placed]) -> List<Fate> {
  claim if succeeds {
    result.size == outlines.size
      and every i, fate in result { is_accounted_for(outlines[i], fate, garden) }
  }

  var fates = List<Fate>(), effort = Effort()
  for outline in outlines {
    match outline {
      :too_small => fates.push(:too_small)
      :off_sheet => fates.push(:off_sheet)
      :outline(whole) => {
        effort.spend_on(whole.points)
        if garden.plant(whole) {
          fates.push(:taken(garden.drawing.lines.size - 1))
        } else {
          fates.push(:touching)
          effort.forget(whole.points)
        }
      }
    }
  }

  fates
}

pub fn garden_of(svg: Svg, seed: Int, reach: Reach) -> (Garden, Report) {
  var garden = Garden(seed, reach)
  fates = take_each(edit garden, placed(svg))
  sowing = sow(garden.drawing.outlines())
  for line in sowing.lines {
    if not garden.plant(line) { panic("a sown line has room") }
  }

  report = Report {
    taken: fates.count(fate => fate is :taken(_)),
    touching: fates.count(fate => fate == :touching),
    too_small: fates.count(fate => fate == :too_small),
    off_sheet: fates.count(fate => fate == :off_sheet),
    unread: svg.unread,
    bare_regions: sowing.bare_regions,
    has_text: svg.has_text,
  }

  (garden, report)
}
