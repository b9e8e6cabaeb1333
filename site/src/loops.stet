// Tells whether a line that's drawn by hand was meant as a loop, and closes it without a crossing.
import ./geometry { Point }
import ./mesh { Mesh }
import ./shapes
import ./vector { Vector }

// The pointer has to travel this far to add to a drag, which irons out a shaky hand.
pub const shortest_leg = 120.0

// A hand can miss the beginning of its loop by this much.
const widest_miss = 600.0

// A path with fewer places than this, even in short legs, is too short to have been round anything.
const fewest_places_in_a_loop = 8

// A drag with fewer places than this is a few straight strokes, and if they cross it's no lasso.
const fewest_places_in_a_lasso = 8

// The places that a drag went through, and whether the last is joined to the first.
pub data Trail { places: List<Vector>, is_closed: Bool }

pub fn Trail.points(self) -> List<Point> { shapes.evenly_spaced(@places, @is_closed) }

// Two positions in a path, at which it could be closed.
data Ends { first: Int, last: Int }

// How the end of a path meets its beginning.
type Ending =
  | apart           // It doesn't come back there.
  | stops_short     // It all but gets there, and the way is clear.
  | overlaps(Ends)  // All that's beyond these ends runs alongside the loop.
  | runs_on(Ends)   // It comes nearest at these ends, but has loose ones beyond them.

// The drag closed whole, or trimmed and closed, or else left as it was drawn. Loose ends may have
// been meant, so they're only cut off a lasso that would be refused with them.
pub fn as_meant(take drawn: Trail) -> Trail {
  path = in_short_legs(drawn.places)
  match ending_of(path) {
    :stops_short => Trail { places: path, is_closed: true }
    :overlaps(ends) => trimmed(path, ends)
    :runs_on(ends) if is_lasso(drawn) and would_be_refused(path, drawn.is_closed) =>
      trimmed(path, ends)
    :runs_on(_) | :apart => drawn
  }
}

fn is_lasso(drawn: Trail) -> Bool { drawn.places.size >= fewest_places_in_a_lasso }

// Cuts up the long legs, so that a loop is closed alike however quickly it was drawn.
fn in_short_legs(path: [Vector]) -> List<Vector> {
  var places: List<Vector> = [path[0]]
  for i in 1..path.size {
    way = path[i] - path[i - 1]
    legs = (way.length() / shortest_leg).floor().to_int_clamped()
    for leg in 1..legs { places.push(path[i - 1] + way * (F64(leg) / F64(legs))) }
    places.push(path[i])
  }

  places
}

fn ending_of(path: [Vector]) -> Ending {
  if path.size < fewest_places_in_a_loop { return :apart }
  span = path.size / 4
  nearest = nearest_ends(path, span) else return :apart
  if ends_face_each_other(path) and not would_be_refused(path, true) { return :stops_short }
  if overlap_in(path, nearest, span) is some(ends) { :overlaps(ends) } else { :runs_on(nearest) }
}

// The nearest pair among the first and the last `span` places, if that's near enough.
fn nearest_ends(path: [Vector], span: Int) -> Ends? {
  var least = allowed_miss(path)
  var ends: Ends? = none
  for first in 0..span {
    var last = path.size - span
    while last < path.size {
      gap = (path[last] - path[first]).length()
      if gap < least { (least, ends) = (gap, some(Ends { first, last })) }

      // No leg is twice the shortest, so the places that are passed over can't be near enough.
      last += 1 + ((gap - least) / (2.0 * shortest_leg)).floor().to_int_clamped()
    }
  }

  ends
}

fn allowed_miss(path: [Vector]) -> F64 { min(widest_miss, shapes.path_length(path) / 10.0) }

// Whether the path's ends are near and haven't passed each other. At a sharp corner, only one of
// them may point at the other.
fn ends_face_each_other(path: [Vector]) -> Bool {
  (start, end) = (path[0], path[path.size - 1])
  (end - start).length() < allowed_miss(path)
    and (start.is_beyond(path[path.size - 2], end) or end.is_beyond(path[1], start))
}

// The ends at which the path can be closed and lose only what overlaps. A narrow neck comes near
// itself too, so if the nearest in `span` won't do, this looks closer to the path's own ends.
fn overlap_in(path: [Vector], nearest: Ends, span: Int) -> Ends? {
  if is_only_overlap(path, nearest) { return nearest }
  overlap_in(path, try nearest_ends(path, span / 2), span / 2)
}

// Whether all that lies beyond the ends just runs alongside the loop.
fn is_only_overlap(path: [Vector], ends: Ends) -> Bool {
  round = shapes.evenly_spaced(path[ends.first..=ends.last], true).map(Vector.of)
  beyond = path[..ends.first] + path[ends.last + 1..]
  beyond.all(place => round.any(kept => (kept - place).length() < widest_miss))
}

// Either end may be a corner, so they're only left out too if they're just past a crossing.
fn trimmed(path: [Vector], ends: Ends) -> Trail {
  whole = path[ends.first..=ends.last]
  places = if would_be_refused(whole, true) { path[ends.first + 1..ends.last] } else { whole }
  Trail { places, is_closed: true }
}

// Tries the path on an empty mesh, which refuses it if it touches itself.
fn would_be_refused(path: [Vector], is_closed: Bool) -> Bool {
  Mesh().with_chain(shapes.evenly_spaced(path, is_closed), is_closed) is none
}
