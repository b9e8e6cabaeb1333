// Each new point is checked against all those near it. So detail that's packed far finer than a pen
// could draw would take minutes to plant, and this refuses it before it has taken many seconds.
import ./geometry { Point, sheet_size }
import ./refusal { Refusal }

const patch_size = 256
const patches_across = sheet_size / patch_size + 3

// 20 m of lines that are 0.02 mm apart take a third of this.
const most_checks = 100_000_000

// `counts` has how many points are in each patch of the sheet, with an empty border of patches.
pub type Effort { counts: List<Int>, checks: Int }

pub fn Effort.new() -> Effort {
  Effort { counts: List.filled(patches_across * patches_across, 0), checks: 0 }
}

fn patch_of(point: Point) -> Size {
  (point.y / patch_size + 1) * patches_across + point.x / patch_size + 1
}

// Call it before planting the points.
pub fn Effort.spend_on(edit self, points: [Point]) {
  for point in points {
    patch = patch_of(point)
    for row in [patch - patches_across, patch, patch + patches_across] {
      @checks += @counts[row - 1] + @counts[row] + @counts[row + 1]
    }

    @counts[patch] += 1
  }

  if @checks > most_checks { fail Refusal.too_intricate }
}

// Points that weren't planted after all are no more work for later ones.
pub fn Effort.forget(edit self, points: [Point]) {
  for point in points { @counts[patch_of(point)] -= 1 }
}
