// Short ways to write the places and shapes that the tests need.
import ./geometry { Point }
import ./outline { Outline }
import ./shapes
import ./slow_model { Path }
import ./vector { Vector }

pub fn mm(x: F64, y: F64) -> Vector { Vector { x, y } * 100.0 }

// These two take the sheet's own units, of which there are 100 to the millimeter.
pub fn units(x: F64, y: F64) -> Vector { Vector { x, y } }
pub fn points(pairs: [(Int, Int)]) -> List<Point> { pairs.map(((x, y)) => Point { x, y }) }

pub const diamond: List<(Int, Int)> = [(1000, 840), (1160, 1000), (1000, 1160), (840, 1000)]

pub fn stroke(corners: [Vector]) -> Outline { Outline.stroke(shapes.evenly_spaced(corners, false)) }

pub fn ring(center: Vector, radius: F64) -> Outline { Outline.ring(shapes.circle(center, radius)) }

pub fn box_wall(corner: Vector, opposite: Vector) -> Outline {
  Outline.wall(shapes.box(corner, opposite))
}

// The outline as the slow model takes it.
pub fn path_of(outline: Outline) -> Path {
  Path { points: outline.points, is_closed: outline.is_closed }
}
