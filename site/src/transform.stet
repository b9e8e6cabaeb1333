// Moving, scaling, turning and skewing, as an SVG's `transform` does.
import ./numbers { Numbers }
import ./vector { Vector }

// The six numbers of SVG's `matrix`. By default it changes nothing.
pub data Transform {
  a: F64 = 1.0,
  b: F64 = 0.0,
  c: F64 = 0.0,
  d: F64 = 1.0,
  e: F64 = 0.0,
  f: F64 = 0.0,
}

pub fn Transform.shift(by: Vector) -> Transform { Transform { e: by.x, f: by.y } }
pub fn Transform.scale(x: F64, y: F64) -> Transform { Transform { a: x, d: y } }

pub fn Transform.turn(angle: F64) -> Transform {
  Transform { a: angle.cos(), b: angle.sin(), c: -angle.sin(), d: angle.cos() }
}

pub fn Transform.apply(self, place: Vector) -> Vector {
  Vector { x: @a * place.x + @c * place.y + @e, y: @b * place.x + @d * place.y + @f }
}

// What comes of doing `first`, and then this.
pub fn Transform.after(self, first: Transform) -> Transform {
  Transform {
    a: @a * first.a + @c * first.b,
    b: @b * first.a + @d * first.b,
    c: @a * first.c + @c * first.d,
    d: @b * first.c + @d * first.d,
    e: @a * first.e + @c * first.f + @e,
    f: @b * first.e + @d * first.f + @f,
  }
}

// The same, done round `center` in place of the origin.
pub fn Transform.around(self, center: Vector) -> Transform {
  Transform.shift(center).after(self).after(Transform.shift(center * -1.0))
}

// Whether it squashes everything to a line or a point, which a browser doesn't show.
pub fn Transform.is_flat(self) -> Bool { @a * @d == @b * @c }

// Reads a list such as `translate(5 5) rotate(45)`, or the same in CSS's words.
pub fn Transform.read(list: Str) -> Transform? {
  var whole = Transform {}, rest = list.trim()
  if rest == "none" { return whole }
  while not rest.is_empty() {
    (name, after_name) = rest.cut('(')
    (arguments, after_step) = (try after_name).cut(')')
    var numbers = Numbers(arguments)
    whole = whole.after(try read_step(name.trim_prefix(",").trim(), edit numbers))
    if numbers.peek() is not none { return none }
    rest = (try after_step).trim_start()
  }

  whole
}

fn read_step(name: Str, edit numbers: Numbers) -> Transform? {
  match name {
    "matrix" => {
      (a, b, c) = (try numbers.next(), try numbers.next(), try numbers.next())
      Transform { a, b, c, d: try numbers.next(), e: try numbers.next(), f: try numbers.next() }
    }
    "translate" => {
      e = try numbers.length(none)
      Transform { e, f: if numbers.peek() is none { 0.0 } else { try numbers.length(none) } }
    }
    "scale" => {
      x = try numbers.next()
      Transform.scale(x, if numbers.peek() is none { x } else { try numbers.next() })
    }
    "rotate" => {
      turn = Transform.turn(try numbers.angle())
      if numbers.peek() is none { return turn }
      turn.around(Vector { x: try numbers.next(), y: try numbers.next() })
    }
    "translateX" => Transform { e: try numbers.length(none) }
    "translateY" => Transform { f: try numbers.length(none) }
    "scaleX" => Transform { a: try numbers.next() }
    "scaleY" => Transform { d: try numbers.next() }
    "skewX" => Transform { c: (try numbers.angle()).tan() }
    "skewY" => Transform { b: (try numbers.angle()).tan() }
    else => none
  }
}
