// The tools that can be chosen, with their keys and hints.
import ./garden { Brush }

pub table Tool | label: Str | key: Str | hint: Str {
  box          | "Box"      | "b"      | "Drag from corner to corner. A parcel inside another is an island."
  oval         | "Oval"     | "o"      | "Drag from corner to corner. A parcel inside another is an island."
  freehand     | "Freehand" | "h"      | "Draw round any shape. It closes when you let go."
  line         | "Line"     | "l"      | "Click for a stroke, or draw one. End where you began to close it."
  ring         | "Ring"     | "r"      | "Click for a small ring, or drag out a larger one. It stays closed."
  erase        | "Erase"    | "e"      | "Click a line or a wall to take the whole of it away."
  feed         | "Feed"     | "f"      | "Brush a line to speed it up for a while, wherever it has room."
  fix          | "Fix"      | "x"      | "Brush a line to freeze it. The rest grows on around it."
  wash         | "Wash"     | "w"      | "Brush a line to thaw what's fixed and rinse off any food."
}

pub table Tool.brush(self) -> Brush? {
  :feed => :feed
  :fix  => :fix
  :wash => :wash
  else  => none
}

pub fn Tool.draws(self) -> Bool { self != :erase and @brush() is none }
