// Which line or wall a click with Erase takes away.
import ./drawing { Drawing }
import ./vector { Vector }

const radius = 400.0

// The one that comes nearest to the click, if any is within the eraser's radius.
pub fn line_near(drawing: Drawing, place: Vector) -> Size? {
  var nearest: Size? = none, least = radius
  for index, line in drawing.lines {
    for id in line.ids {
      gap = (Vector.of(drawing.at(id)) - place).length()
      if gap <= least { (nearest, least) = (some(index), gap) }
    }
  }

  nearest
}
