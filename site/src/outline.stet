// A line as a plain list of points, which is the form that's painted, saved and plotted.
import json { Json }
import ./geometry { Point, Segment, are_apart, folds_back }
import ./vector { distance }

pub type Role = wall | living
pub Role is Json

// The layer of a Plotter SVG that a line is saved in, which Open goes by too.
pub table Role.layer_name(self) -> Literal {
  :living => "1 lines"
  :wall   => "2 walls"
}

pub data Outline { role: Role, is_closed: Bool, points: List<Point> }

pub fn Outline.wall(take points: List<Point>) -> Outline {
  Outline { role: :wall, is_closed: true, points }
}

pub fn Outline.ring(take points: List<Point>) -> Outline {
  Outline { role: :living, is_closed: true, points }
}

pub fn Outline.stroke(take points: List<Point>) -> Outline {
  Outline { role: :living, is_closed: false, points }
}

pub fn Outline.segment_count(self) -> Size {
  if @is_closed { @points.size } else { max(@points.size - 1, 0) }
}

// The position that follows another, in a line of `count` points. An open line's end has only
// itself.
pub fn following(position: Size, count: Size, is_closed: Bool) -> Size {
  if position + 1 < count { position + 1 } else if is_closed { 0 } else { position }
}

pub fn Outline.segment(self, position: Size) -> Segment {
  Segment { start: @points[position], end: @points[following(position, @points.size, @is_closed)] }
}

pub fn Outline.length(self) -> F64 {
  var length = 0.0
  for i in 0..@segment_count() { length += distance(@segment(i).start, @segment(i).end) }
  length
}

// The outline as the `d` of an SVG path, in the sheet's units.
pub fn Outline.path_data(self) -> Text {
  corners = @points.map(point => "{point.x},{point.y}").join(" ")
  "M{corners}{if @is_closed { "Z" } else { "" }}"
}

// The rule that the whole page is about. Any two segments, of one line or of two, have no point in
// common, unless one simply carries on from the other.
pub spec fn never_cross(outlines: [Outline]) -> Bool {
  every a, first in outlines {
    every b, second in outlines {
      every i in 0..first.segment_count() {
        every j in 0..second.segment_count() {
          are_apart(first.segment(i), second.segment(j))
            or (a == b and (i == j or carries_on(first, i, j) or carries_on(first, j, i)))
        }
      }
    }
  }
}

pub spec fn carries_on(outline: Outline, from: Size, to: Size) -> Bool {
  from < outline.points.size
    and to == following(from, outline.points.size, outline.is_closed)
    and not folds_back(outline.segment(from), outline.segment(to).end)
}
