// Plants an SVG's outlines on a new sheet, in the file's order, and accounts for every one.
import ./effort { Effort }
import ./forces { Reach }
import ./garden { Garden }
import ./placing { Placed, placed }
import ./report { Report }
import ./sowing { sow }
import ./svg_file { Svg }

// One that's taken becomes that line of the drawing.
type Fate = taken(Size) | touching | too_small | off_sheet

// Whether an outline is on the sheet, whole and in its place, or else left out for its own reason.
spec fn is_accounted_for(outline: Placed, fate: Fate, garden: Garden) -> Bool {
  match (outline, fate) {
    (:outline(whole), :taken(line)) => garden.drawing.has_outline(line, whole)
    (:outline(_), :touching) | (:too_small, :too_small) | (:off_sheet, :off_sheet) => true
    else => false
  }
}

fn count_taken(fates: [Fate]) -> Int { fates.count(fate => fate is :taken(_)) }

// Those that are taken are the drawing's first lines, in the file's order, so no two share one.
spec fn accounts_for(outlines: [Placed], fates: [Fate], garden: Garden) -> Bool {
  fates.size == outlines.size and every i, fate in fates {
    is_accounted_for(outlines[i], fate, garden)
      and if fate is :taken(line) { line == count_taken(fates[..i]) }
  }
}

fn take_each(edit garden: Garden, outlines: [Placed]) -> List<Fate> {
  proved require garden.drawing.lines.is_empty()
  claim if succeeds {
    accounts_for(outlines, result, garden) and garden.drawing.lines.size == count_taken(result)
  }

  var fates = List<Fate>(), effort = Effort()
  for i, outline in outlines {
    invariant accounts_for(outlines[..i], fates, garden)
    invariant garden.drawing.lines.size == count_taken(fates)

    match outline {
      :too_small => fates.push(:too_small)
      :off_sheet => fates.push(:off_sheet)
      :outline(whole) => {
        effort.spend_on(whole.points)
        if garden.plant(whole) {
          fates.push(:taken(garden.drawing.lines.size - 1))
        } else {
          fates.push(:touching)
          effort.forget(whole.points)
        }
      }
    }
  }

  fates
}

data Planting { garden: Garden, fates: List<Fate>, bare_regions: Size }

fn planted(outlines: [Placed], seed: Int, reach: Reach) -> Planting {
  claim if succeeds {
    accounts_for(outlines, result.fates, result.garden)
      and count_taken(result.fates) <= result.garden.drawing.lines.size
  }

  var garden = Garden(seed, reach)
  fates = take_each(edit garden, outlines)
  sowing = sow(garden.drawing.outlines())
  for line in sowing.lines {
    if not garden.plant(line) { panic("a sown line touches nothing") }
  }

  Planting { garden, fates, bare_regions: sowing.bare_regions }
}

pub fn garden_of(svg: Svg, seed: Int, reach: Reach) -> (Garden, Report) {
  claim if succeeds {
    counts = result.1
    counts.taken + counts.touching + counts.too_small + counts.off_sheet == svg.figures.size
      and counts.taken <= result.0.drawing.lines.size
  }

  Planting { garden, fates, bare_regions } = take planted(placed(svg), seed, reach)
  report = Report {
    taken: count_taken(fates),
    touching: fates.count(fate => fate == :touching),
    too_small: fates.count(fate => fate == :too_small),
    off_sheet: fates.count(fate => fate == :off_sheet),
    unread: svg.unread,
    bare_regions,
    has_text: svg.has_text,
  }

  (garden, report)
}
