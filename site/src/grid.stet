// An index of what's where on the sheet, so that finding neighbors doesn't mean trying everything.
import ./geometry { Point, Segment, Triangle, sheet_size }

const cell_size = 256
const cells_across = sheet_size / cell_size + 1

// Numbers the things in a grid. The range is far more than a sheet can hold, and lets a browser
// work with small integers.
pub const max_ids = 1 << 24
pub type Id = Int where 0 <= it < max_ids

pub type Margin = Int where 0 <= it <= sheet_size

// A rectangle that includes its edges. It's cut off at the edges of the sheet.
pub data Area { low: Point, high: Point }

pub fn Area.around(segment: Segment, margin: Margin) -> Area {
  (start, end) = (segment.start, segment.end)
  Area {
    low: Point { x: max(min(start.x, end.x) - margin, 0), y: max(min(start.y, end.y) - margin, 0) },
    high: Point {
      x: min(max(start.x, end.x) + margin, sheet_size),
      y: min(max(start.y, end.y) + margin, sheet_size),
    },
  }
}

pub fn Area.of(triangle: Triangle) -> Area {
  Triangle { a, b, c } = triangle
  Area {
    low: Point { x: min(a.x, min(b.x, c.x)), y: min(a.y, min(b.y, c.y)) },
    high: Point { x: max(a.x, max(b.x, c.x)), y: max(a.y, max(b.y, c.y)) },
  }
}

pub fn Area.including(self, point: Point) -> Area {
  Area {
    low: Point { x: min(@low.x, point.x), y: min(@low.y, point.y) },
    high: Point { x: max(@high.x, point.x), y: max(@high.y, point.y) },
  }
}

// Whether both points are more than `margin` beyond the same edge of the area.
pub fn Area.misses(self, a: Point, b: Point, margin: Margin = 0) -> Bool {
  max(a.x, b.x) + margin < @low.x
    or min(a.x, b.x) - margin > @high.x
    or max(a.y, b.y) + margin < @low.y
    or min(a.y, b.y) - margin > @high.y
}

pub spec fn Area.has(self, point: Point) -> Bool {
  @low.x <= point.x <= @high.x and @low.y <= point.y <= @high.y
}

pub type Grid { cells: List<List<Id>> }
  claim @cells.size == cells_across * cells_across

pub fn Grid.new() -> Grid {
  claim every id: Id { not result.has(id) }

  Grid { cells: List.filled(cells_across * cells_across, List<Id>()) }
}

fn cell_of(point: Point) -> Size { point.y / cell_size * cells_across + point.x / cell_size }

pub spec fn Grid.has(self, id: Id) -> Bool {
  any cell in @cells { cell.has(id) }
}

pub spec fn Grid.has_at(self, id: Id, point: Point) -> Bool { @cells[cell_of(point)].has(id) }

pub fn Grid.add(edit self, id: Id, point: Point) { @cells[cell_of(point)].push(id) }

// Whether all that's been added since `before` has an id from `first` on, and is at one of
// `points`.
pub spec fn Grid.has_only_gained(self, before: Grid, first: Int, points: [Point]) -> Bool {
  every index, cell in @cells {
    cell.filter(id => id < first) == before.cells[index]
      and (cell == before.cells[index] or any point in points { cell_of(point) == index })
  }
}

pub proof fn nothing_is_gained_yet(grid: Grid, first: Int) {
  require every id: Id {
    if grid.has(id) { id < first }
  }

  claim grid.has_only_gained(grid, first, [])
}

// Forgets the ids from `first` on that were added at these points.
pub fn Grid.take_back(edit self, first: Int, points: [Point]) {
  claim every before: Grid {
    if (old self).has_only_gained(before, first, points) { identical(self, before) }
  }

  for point in points { @cells[cell_of(point)].retain(id => id < first) }
}

pub fn Grid.move(edit self, id: Id, from: Point, to: Point) {
  if cell_of(from) == cell_of(to) { return }
  @cells[cell_of(from)].retain(other => other != id)
  @add(id, to)
}

// The cells that an area touches. `right` and `bottom` are just past the last of them.
pub data Block { left: Lane, right: Lane, top: Lane, bottom: Lane }

pub spec fn Block.has(self, column: Int, row: Int) -> Bool {
  @left <= column < @right and @top <= row < @bottom
}

// The number of a row or a column of cells.
pub type Lane = Int where 0 <= it <= cells_across

pub fn Area.block(self) -> Block {
  Block {
    left: @low.x / cell_size,
    right: @high.x / cell_size + 1,
    top: @low.y / cell_size,
    bottom: @high.y / cell_size + 1,
  }
}

pub fn Grid.cell(self, column: Lane, row: Lane) -> [Id] { @cells[row * cells_across + column] }

// Whether everything in the area's cells passes the test.
pub fn Grid.all(self, area: Area, passes: fn(Id) -> Bool) -> Bool {
  claim if result {
    every id: Id {
      every point: Point {
        if area.has(point) and @has_at(id, point) { passes(id) }
      }
    }
  }

  Block { left, right, top, bottom } = area.block()
  for row in top..bottom {
    invariant every cell in 0..@cells.size {
      if top <= cell / cells_across < row and left <= cell % cells_across < right {
        every id in @cells[cell] { passes(id) }
      }
    }

    for cell in row * cells_across + left..row * cells_across + right {
      if not @cells[cell].all(passes) { return false }
    }
  }

  true
}

pub spec fn Grid.has_across(self, id: Id, block: Block) -> Bool {
  every index, cell in @cells {
    if block.has(index % cells_across, index / cells_across) { cell.has(id) }
  }
}

// Adds something long, to every cell of a block.
pub fn Grid.add_across(edit self, id: Id, block: Block) {
  claim @has_across(id, block)
  claim every other: Id {
    every place: Block {
      if (old self).has_across(other, place) { @has_across(other, place) }
    }
  }

  Block { left, right, top, bottom } = block
  for row in top..bottom {
    for cell in row * cells_across + left..row * cells_across + right { @cells[cell].push(id) }
  }
}

// Everything in the area's cells that passes the test.
pub fn Grid.filter(self, area: Area, passes: fn(Id) -> Bool) -> List<Id> {
  claim every id in result { @has(id) }
  claim every id: Id {
    every point: Point {
      if area.has(point) and @has_at(id, point) and passes(id) { result.has(id) }
    }
  }

  Block { left, right, top, bottom } = area.block()
  var found = List<Id>()
  for row in top..bottom {
    for cell in row * cells_across + left..row * cells_across + right {
      invariant every earlier in 0..cell {
        if top <= earlier / cells_across and left <= earlier % cells_across < right {
          every id in @cells[earlier] { found.has(id) or not passes(id) }
        }
      }

      for id in @cells[cell] {
        if passes(id) { found.push(id) }
      }
    }
  }

  found
}
