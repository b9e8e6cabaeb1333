// Traces the `d` of an SVG's path.
import ./numbers { Numbers }
import ./tracing { Arc, Tracing }
import ./vector { Vector }

// The last curve's last handle, which an S or a T carries on from.
type Handle = missing | cubic(Vector) | quadratic(Vector)

// Returns false if there's a mistake anywhere in it.
pub fn trace(edit tracing: Tracing, data: Str) -> Bool {
  var numbers = Numbers(data), handle = Handle.missing
  var command = numbers.peek() else return true
  if command is not 'M' | 'm' { return false }
  while numbers.peek() is some(next) {
    if next is 'a'..='z' | 'A'..='Z' {
      _ = numbers.eat(next)
      command = next
    } else {
      // More numbers repeat the command, except that a move goes on as lines.
      match command {
        'Z' | 'z' => return false
        'M' => command = 'L'
        'm' => command = 'l'
        else => {}
      }
    }

    handle = follow(edit tracing, command, edit numbers, handle) else return false
  }

  true
}

fn follow(edit tracing: Tracing, command: u8, edit numbers: Numbers, last: Handle) -> Handle? {
  pen = tracing.pen
  origin = if command is 'a'..='z' { pen } else { Vector {} }
  match command {
    'M' | 'm' => tracing.move_to(origin + try pair(edit numbers))
    'L' | 'l' => tracing.line_to(origin + try pair(edit numbers))
    'H' | 'h' => tracing.line_to(Vector { x: origin.x + try numbers.next(), y: pen.y })
    'V' | 'v' => tracing.line_to(Vector { x: pen.x, y: origin.y + try numbers.next() })
    'Z' | 'z' => tracing.close()
    'C' | 'c' | 'S' | 's' => {
      first = if command is 'C' | 'c' {
        origin + try pair(edit numbers)
      } else if last is :cubic(handle) {
        pen * 2.0 - handle
      } else {
        pen
      }

      second = origin + try pair(edit numbers)
      tracing.curve_to(first, second, origin + try pair(edit numbers))
      return :cubic(second)
    }
    'Q' | 'q' | 'T' | 't' => {
      only = if command is 'Q' | 'q' {
        origin + try pair(edit numbers)
      } else if last is :quadratic(handle) {
        pen * 2.0 - handle
      } else {
        pen
      }

      end = origin + try pair(edit numbers)
      tracing.curve_to((pen + only * 2.0) / 3.0, (end + only * 2.0) / 3.0, end)
      return :quadratic(only)
    }
    'A' | 'a' => {
      (radii, tilt) = (try pair(edit numbers), (try numbers.next()).to_radians())
      arc = Arc { radii, tilt, is_large: try numbers.flag(), is_clockwise: try numbers.flag() }
      tracing.arc_to(arc, origin + try pair(edit numbers))
    }
    else => return none
  }

  :missing
}

pub fn pair(edit numbers: Numbers) -> Vector? {
  Vector { x: try numbers.next(), y: try numbers.next() }
}
