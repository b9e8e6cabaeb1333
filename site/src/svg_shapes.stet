// Traces each of an SVG's seven kinds of shape.
import ./elements { Element }
import ./numbers { Numbers, length_in }
import ./path_data
import ./tracing { Arc, Tracing }
import ./vector { Vector }

pub table Shape {
  path
  rect
  circle
  ellipse
  line
  polyline
  polygon
}

// Returns false if it can't be read. `viewport` is what percentages are of.
pub fn trace(edit tracing: Tracing, shape: Shape, element: Element, viewport: Vector?) -> Bool {
  match shape {
    :path => return path_data.trace(edit tracing, element.get("d") else "")
    :rect => return rectangle(edit tracing, element, viewport)
    :circle | :ellipse => {
      center = lengths(element, "cx", "cy", viewport) else return false
      radii = (if shape == :circle { radius(element, viewport) } else { radii(element, viewport) })
        else return false
      if radii.x < 0.0 or radii.y < 0.0 { return false }
      if radii.x > 0.0 and radii.y > 0.0 { ellipse(edit tracing, center, radii) }
    }
    :line => {
      tracing.move_to(lengths(element, "x1", "y1", viewport) else return false)
      tracing.line_to(lengths(element, "x2", "y2", viewport) else return false)
    }
    :polyline | :polygon => {
      var numbers = Numbers(element.get("points") else "")
      if numbers.peek() is none { return true }
      tracing.move_to(path_data.pair(edit numbers) else return false)
      while numbers.peek() is not none {
        tracing.line_to(path_data.pair(edit numbers) else return false)
      }

      if shape == :polygon { tracing.close() }
    }
  }

  true
}

// A length across and one down. One that isn't given is 0.
pub fn lengths(element: Element, across: Str, down: Str, viewport: Vector?) -> Vector? {
  Vector {
    x: try length_in(element.get(across) else "0", viewport?.x),
    y: try length_in(element.get(down) else "0", viewport?.y),
  }
}

fn radius(element: Element, viewport: Vector?) -> Vector? {
  r = try length_in(element.get("r") else "0", viewport.map(size => size.length() / 2.0.sqrt()))
  Vector { x: r, y: r }
}

// One of the two stands for both.
fn radii(element: Element, viewport: Vector?) -> Vector? {
  (has_x, has_y) = (element.get("rx") is not none, element.get("ry") is not none)
  lengths(element, if has_x { "rx" } else { "ry" }, if has_y { "ry" } else { "rx" }, viewport)
}

fn ellipse(edit tracing: Tracing, center: Vector, radii: Vector) {
  to_right = Vector { x: radii.x }
  tracing.move_to(center + to_right)
  tracing.arc_to(Arc { radii }, center - to_right)
  tracing.arc_to(Arc { radii }, center + to_right)
  tracing.close()
}

fn rectangle(edit tracing: Tracing, element: Element, viewport: Vector?) -> Bool {
  low = lengths(element, "x", "y", viewport) else return false
  size = lengths(element, "width", "height", viewport) else return false
  given = radii(element, viewport) else return false
  if min(min(size.x, size.y), min(given.x, given.y)) < 0.0 { return false }
  if size.x == 0.0 or size.y == 0.0 { return true }
  corner = if given.x == 0.0 or given.y == 0.0 {
    Vector {}
  } else {
    Vector { x: min(given.x, size.x / 2.0), y: min(given.y, size.y / 2.0) }
  }

  (high, arc) = (low + size, Arc { radii: corner })
  tracing.move_to(Vector { x: low.x + corner.x, y: low.y })
  tracing.line_to(Vector { x: high.x - corner.x, y: low.y })
  tracing.arc_to(arc, Vector { x: high.x, y: low.y + corner.y })
  tracing.line_to(Vector { x: high.x, y: high.y - corner.y })
  tracing.arc_to(arc, Vector { x: high.x - corner.x, y: high.y })
  tracing.line_to(Vector { x: low.x + corner.x, y: high.y })
  tracing.arc_to(arc, Vector { x: low.x, y: high.y - corner.y })
  tracing.line_to(Vector { x: low.x, y: low.y + corner.y })
  tracing.arc_to(arc, Vector { x: low.x + corner.x, y: low.y })
  tracing.close()
  true
}
