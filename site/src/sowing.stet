// Finds a place for a short line in each region that's inside an odd number of walls and has none.
import ./drawing { wall_gap }
import ./geometry { Point, Segment, sheet_size, side, squared_distance }
import ./grid { Area }
import ./outline { Outline }
import ./shapes { evenly_spaced }
import ./vector { Vector }

// The places that are tried are 1 mm apart. So one is within 0.71 mm of the center of any 7 mm
// circle, which leaves it clear enough for a line that reaches 1 mm each way.
const pitch = 100
const places_across = sheet_size / pitch + 1

// A line reaches at most 4 mm each way, so more clearance than this is no better.
const ample_clearance = 4 * pitch + wall_gap + 40

pub data Sowing { lines: List<Outline>, bare_regions: Size }

// The outlines mustn't touch. A region goes by the wall that's next round it.
pub fn sow(outlines: [Outline]) -> Sowing {
  walls = outlines.filter(outline => outline.role == :wall)
  nesting = Nesting(walls)
  var wants_line = nesting.depths.map(depth => depth % 2 == 1)
  for outline in outlines {
    if outline.role == :living and nesting.region_of(outline.points[0]) is some(region) {
      wants_line[region] = false
    }
  }

  clearance = Clearance(walls)
  var lines = List<Outline>()
  for region, places in clear_places(clearance, nesting) {
    if wants_line[region] and best_of(places, clearance) is some(middle) {
      lines.push(line_through(middle, clearance))
    }
  }

  Sowing { lines, bare_regions: wants_line.count(it => it) - lines.size }
}

data Edge { wall: Size, segment: Segment }

// `bands` has the walls' segments that reach into each 1 mm of the sheet's height. A wall's depth
// is how many walls are round what's just inside it.
data Nesting { bands: List<List<Edge>>, depths: List<Int> }

fn Nesting.new(walls: [Outline]) -> Nesting {
  var nesting = Nesting { bands: List.filled(places_across, List<Edge>()), depths: [] }
  for wall, outline in walls {
    for i in 0..outline.segment_count() {
      segment = outline.segment(i)
      (top, bottom) = (min(segment.start.y, segment.end.y), max(segment.start.y, segment.end.y))
      for band in top / pitch..bottom.ceil_div(pitch) {
        nesting.bands[band].push(Edge { wall, segment })
      }
    }
  }

  for wall, outline in walls {
    nesting.depths.push(nesting.walls_round(outline.points[0]).count(it => it != wall) + 1)
  }

  nesting
}

// Those that a ray from the point crosses an odd number of times. A wall's segments are together.
fn Nesting.walls_round(self, point: Point) -> List<Size> {
  var walls = List<Size>()
  for Edge { wall, segment } in @bands[point.y / pitch] {
    is_level = (segment.start.y <= point.y) != (segment.end.y <= point.y)
    if is_level and (side(segment, point) > 0) == (segment.start.y <= point.y) {
      if walls.last() == some(wall) { _ = walls.pop() } else { walls.push(wall) }
    }
  }

  walls
}

fn Nesting.region_of(self, point: Point) -> Size? {
  @walls_round(point).max_by(wall => @depths[wall])
}

// The square of each place's distance from the nearest wall, up to an ample clearance.
data Clearance { squares: List<Int> }

fn Clearance.new(walls: [Outline]) -> Clearance {
  var squares = List.filled(places_across * places_across, ample_clearance * ample_clearance)
  for wall in walls {
    for i in 0..wall.segment_count() {
      segment = wall.segment(i)
      Area { low, high } = Area.around(segment, ample_clearance)
      for row in low.y.ceil_div(pitch)..=high.y / pitch {
        for column in low.x.ceil_div(pitch)..=high.x / pitch {
          square = squared_distance(Point { x: column * pitch, y: row * pitch }, segment)
          edit least = squares[row * places_across + column]
          least = min(least, square)
        }
      }
    }
  }

  Clearance { squares }
}

fn Clearance.at(self, place: Point) -> F64 {
  F64(@squares[place.y / pitch * places_across + place.x / pitch]).sqrt()
}

// How many whole mm a line can reach from a place, whichever way it lies, once it's rounded.
fn Clearance.reach_at(self, place: Point) -> F64 {
  ((@at(place) - F64(wall_gap + 1)) / F64(pitch)).floor()
}

// The places in each region that are far enough from the walls for a line.
fn clear_places(clearance: Clearance, nesting: Nesting) -> List<List<Point>> {
  var places = List.filled(nesting.depths.size, List<Point>())
  for y in 0..=sheet_size by pitch {
    // No wall can pass between two clear places that are side by side.
    var region: Size? = none, was_clear = false
    for x in 0..=sheet_size by pitch {
      place = Point { x, y }
      is_clear = clearance.reach_at(place) >= 1.0
      if is_clear and not was_clear { region = nesting.region_of(place) }
      if is_clear and region is some(wall) { places[wall].push(place) }
      was_clear = is_clear
    }
  }

  places
}

// Of the clearest places, the one that's nearest to the middle of them all.
fn best_of(places: [Point], clearance: Clearance) -> Point? {
  var sum = Vector {}
  for place in places { sum += Vector.of(place) }
  middle = sum / F64(max(places.size, 1))
  places.min_by(place => (-clearance.at(place), (Vector.of(place) - middle).length()))
}

// It lies the way that leaves its ends the clearest, so that it can grow along a narrow band.
fn line_through(middle: Point, clearance: Clearance) -> Outline {
  center = Vector.of(middle)
  ways = [(1.0, 0.0), (0.0, 1.0), (1.0, 1.0), (1.0, -1.0)].map(((x, y)) => Vector { x, y })
  way = ways.min_by(way => {
    step = way * F64(2 * pitch)
    -min(
      clearance.at((center + step).nearest_point()),
      clearance.at((center - step).nearest_point()),
    )
  }) else ways[0]

  half = way * (clearance.reach_at(middle) * F64(pitch) / way.length())
  Outline.stroke(evenly_spaced([center - half, center + half], false))
}
