// How the contents of an `<svg>` are fitted to its size. The outermost one is the page.
import ./elements { Element }
import ./geometry { sheet_mm }
import ./numbers { Numbers, length_in, px_per_mm }
import ./path_data { pair }
import ./svg_shapes { lengths }
import ./tracing { Bounds }
import ./transform { Transform }
import ./vector { Vector }

// `size` is in its own coordinates, and is what percentages are of.
pub data Viewport { to_outside: Transform = Transform {}, size: Vector? = none }

// `size` is in px, and `shown` is the part of that which the viewBox fills. A file needn't give
// any.
pub data Page { viewport: Viewport, size: Vector?, shown: Bounds?, is_true_size: Bool }

pub fn Page.new(root: Element) -> Page {
  box = view_box(root)
  (width, height) = (side(root, "width"), side(root, "height"))
  given = if (width, height) is (some(x), some(y)) { some(Vector { x, y }) } else { none }
  size = given
    else box?.size()
    else return Page { viewport: Viewport {}, size: none, shown: none, is_true_size: false }

  viewport = fitted(root, size)
  filled = box else Bounds { low: Vector {}, high: size }
  (low, high) = (viewport.to_outside.apply(filled.low), viewport.to_outside.apply(filled.high))
  shown = Bounds {
    low: Vector { x: max(low.x, 0.0), y: max(low.y, 0.0) },
    high: Vector { x: min(high.x, size.x), y: min(high.y, size.y) },
  }

  Page {
    viewport,
    size,
    shown,
    is_true_size: is_true_size(root, "width") and is_true_size(root, "height"),
  }
}

fn side(root: Element, name: Str) -> F64? {
  px = try length_in(try root.get(name), none)
  if px > 0.0 { px } else { none }
}

fn is_true_size(root: Element, name: Str) -> Bool {
  px = side(root, name) else return false
  unit = (root.get(name) else "").trim().last_bytes(2).lower_ascii()
  unit is "mm" | "cm" | "in" and px / px_per_mm <= F64(sheet_mm) + 1e-9
}

// An `<svg>` inside another. It's none if its place or size can't be read.
pub fn Viewport.nested(element: Element, outer: Vector?) -> Viewport? {
  corner = try lengths(element, "x", "y", outer)
  whole = outer else view_box(element)?.size() else Vector { x: 1.0, y: 1.0 }
  size = Vector {
    x: try length_in(element.get("width") else "100%", whole.x),
    y: try length_in(element.get("height") else "100%", whole.y),
  }

  inner = fitted(element, size)
  Viewport { ..inner, to_outside: Transform.shift(corner).after(inner.to_outside) }
}

fn view_box(element: Element) -> Bounds? {
  var numbers = Numbers(try element.get("viewBox"))
  (low, size) = (try pair(edit numbers), try pair(edit numbers))
  if size.x > 0.0 and size.y > 0.0 { Bounds { low, high: low + size } } else { none }
}

fn fitted(element: Element, size: Vector) -> Viewport {
  box = view_box(element) else return Viewport { size }
  rule = element.get("preserveAspectRatio") else ""
  (across, down) = (size.x / box.size().x, size.y / box.size().y)
  even = if rule.contains("slice") { max(across, down) } else { min(across, down) }
  (x, y) = if rule.contains("none") { (across, down) } else { (even, even) }
  corner = Vector {
    x: (size.x - box.size().x * x) * alignment(rule, "x") - box.low.x * x,
    y: (size.y - box.size().y * y) * alignment(rule, "Y") - box.low.y * y,
  }

  Viewport { to_outside: Transform.shift(corner).after(Transform.scale(x, y)), size: box.size() }
}

fn alignment(rule: Str, axis: Str) -> F64 {
  if rule.contains("{axis}Min") { 0.0 } else if rule.contains("{axis}Max") { 1.0 } else { 0.5 }
}
